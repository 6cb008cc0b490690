#!/bin/sh
# A schedule of two detailed shapes shouldn't cost much more than reading them for each pair. This
# tries the input that once was slow, and then others of its kind.
set -eu
. "$(dirname "$0")/time_limit.sh"

# This takes about 20 seconds, but minutes if each corner is measured from each route.
echo '96,000 buildings of 100 corners along 30 routes of 1,500 pieces'
awk 'BEGIN { for (x = 0; x < 30000000; x += 25000) for (y = 0; y < 2000000; y += 25000) {
  printf "%d POLYGON ((%d %d", ++n, x + 8000, y
  for (i = 1; i < 100; i++) {
    a = 6.2832 * i / 100; r = 8000 + 3000 * sin(5 * a)
    printf ", %d %d", x + r * cos(a), y + r * sin(a)
  }
  printf ", %d %d))\n", x + 8000, y
} }' | "$PROGRAM" load db buildings -

# Schedules the first $1 routes, in $2 pieces each.
schedule_routes() {
  awk -v routes=$1 -v n=$2 'BEGIN { for (r = 1; r <= routes; r++) {
    printf "%d LINESTRING (0 %d", r, 20000 * r
    for (i = 1; i <= n; i++) printf ", %d %d", 30000000 / n * i, 20000 * r + 600000 / n * i
    print ")"
  } }' | "$PROGRAM" load db roads -
  "$PROGRAM" join db --within 3000000
  within_seconds 90 "$PROGRAM" schedule db --within 3000000 > schedule.csv
  [ $(wc -l < schedule.csv) = $((1 + 96000 * $1)) ]
  grep '^1,' schedule.csv | cut -d, -f3- | sort > $2.csv
}

# A route that's one piece has the same distances and sides.
schedule_routes 30 1500
schedule_routes 1 1
cmp 1.csv 1500.csv
rm -r db

# The lines are straight or curved, and either they or the sites are the roads. Each schedule takes
# a few seconds, but a minute if every corner is measured from every line.
echo 'Drawn lines in any direction that pass sites of many corners'
lines=20

# The seed $1 chooses the direction and the curve.
draw_lines() {
  awk -v seed=$1 -v lines=$lines -v pieces=$2 'BEGIN {
    srand(seed)
    turn = 6.2832 * rand(); curve = 3000000 * rand() * (seed % 2)
    for (line = 0; line < lines; line++) {
      printf "%d LINESTRING (", line
      for (i = 0; i <= pieces; i++) {
        t = 2 * i / pieces - 1; along = 15000000 * t; across = 20000 * line + curve * t * t
        printf "%s%d %d", i ? ", " : "", along * cos(turn) - across * sin(turn),
          along * sin(turn) + across * cos(turn)
      }
      print ")"
    }
  }'
}

draw_sites() {
  awk -v seed=$1 -v corners=$2 'BEGIN {
    srand(seed)
    for (site = 0; site < 2000000 / corners; site++) {
      x = int(8000000 * rand()) - 4000000; y = int(8000000 * rand()) - 4000000; lobes = site % 7
      printf "%d POLYGON ((%d %d", site, x + 8000, y
      for (i = 1; i < corners; i++) {
        a = 6.2832 * i / corners; r = 8000 + 3000 * sin(lobes * a)
        printf ", %d %d", x + r * cos(a), y + r * sin(a)
      }
      printf ", %d %d))\n", x + 8000, y
    }
  }'
}

check() {
  draw_lines $1 $3 | "$PROGRAM" load db $2 -
  draw_sites $1 $5 | "$PROGRAM" load db $4 -
  "$PROGRAM" join db --within 20000000
  within_seconds 20 "$PROGRAM" schedule db --within 20000000 > schedule.csv
  [ $(wc -l < schedule.csv) = $((1 + lines * 2000000 / $5)) ]
}

check 1 roads 2000 buildings 200
check 2 roads 20000 buildings 1000
check 3 buildings 5000 roads 500
