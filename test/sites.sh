#!/bin/sh
# A schedule of detailed shapes shouldn't cost much more than reading them for each pair. This draws
# long lines in any direction, straight or curved, that pass sites of many corners, with either as
# the roads. Each takes a few seconds, but a minute if every corner is measured from every line.
set -eu
lines=20

# The seed $1 chooses the direction and the curve.
draw_lines() {
  awk -v seed=$1 -v lines=$lines -v pieces=$2 'BEGIN {
    srand(seed)
    turn = 6.2832 * rand(); curve = 3000000 * rand() * (seed % 2)
    for (line = 0; line < lines; line++) {
      printf "%d LINESTRING (", line
      for (i = 0; i <= pieces; i++) {
        t = 2 * i / pieces - 1; along = 15000000 * t; across = 20000 * line + curve * t * t
        printf "%s%d %d", i ? ", " : "", along * cos(turn) - across * sin(turn),
          along * sin(turn) + across * cos(turn)
      }
      print ")"
    }
  }'
}

draw_sites() {
  awk -v seed=$1 -v corners=$2 'BEGIN {
    srand(seed)
    for (site = 0; site < 2000000 / corners; site++) {
      x = int(8000000 * rand()) - 4000000; y = int(8000000 * rand()) - 4000000; lobes = site % 7
      printf "%d POLYGON ((%d %d", site, x + 8000, y
      for (i = 1; i < corners; i++) {
        a = 6.2832 * i / corners; r = 8000 + 3000 * sin(lobes * a)
        printf ", %d %d", x + r * cos(a), y + r * sin(a)
      }
      printf ", %d %d))\n", x + 8000, y
    }
  }'
}

check() {
  draw_lines $1 $3 | "$PROGRAM" load db $2 -
  draw_sites $1 $5 | "$PROGRAM" load db $4 -
  "$PROGRAM" join db --within 20000000

  # The limit is on processor time, since other scripts run beside this one.
  (ulimit -t 20; "$PROGRAM" schedule db --within 20000000 > schedule.csv)
  [ $(wc -l < schedule.csv) = $((1 + lines * 2000000 / $5)) ]
}

check 1 roads 2000 buildings 200
check 2 roads 20000 buildings 1000
check 3 buildings 5000 roads 500
