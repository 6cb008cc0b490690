#!/bin/sh
# Schedules 96,000 buildings of 100 corners along 30 routes of 1,500 pieces. That takes about 20
# seconds, but minutes if each corner is measured from each route.
set -eu

awk 'BEGIN { for (x = 0; x < 30000000; x += 25000) for (y = 0; y < 2000000; y += 25000) {
  printf "%d POLYGON ((%d %d", ++n, x + 8000, y
  for (i = 1; i < 100; i++) {
    a = 6.2832 * i / 100; r = 8000 + 3000 * sin(5 * a)
    printf ", %d %d", x + r * cos(a), y + r * sin(a)
  }
  printf ", %d %d))\n", x + 8000, y
} }' | "$PROGRAM" load db buildings -

# Schedules the first $1 routes, in $2 pieces each.
schedule_routes() {
  awk -v routes=$1 -v n=$2 'BEGIN { for (r = 1; r <= routes; r++) {
    printf "%d LINESTRING (0 %d", r, 20000 * r
    for (i = 1; i <= n; i++) printf ", %d %d", 30000000 / n * i, 20000 * r + 600000 / n * i
    print ")"
  } }' | "$PROGRAM" load db roads -
  "$PROGRAM" join db --within 3000000

  # The limit is on processor time, since other scripts run beside this one.
  (ulimit -t 90; "$PROGRAM" schedule db --within 3000000 > schedule.csv)
  [ $(wc -l < schedule.csv) = $((1 + 96000 * $1)) ]
  grep '^1,' schedule.csv | cut -d, -f3- | sort > $2.csv
}

# A route that's one piece has the same distances and sides.
schedule_routes 30 1500
schedule_routes 1 1
cmp 1.csv 1500.csv
