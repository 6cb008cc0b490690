#!/bin/sh
# Schedules long roads and a huge building, and compares the output with what their plans give. Each
# takes a second or two, but minutes if a large shape is read, or searched in full, for every pair.
set -eu
. "$(dirname "$0")/time_limit.sh"
count=100000

# Loads a table from what this awk program prints.
load() { awk -v n=$count "BEGIN { $2 }" | "$PROGRAM" load db $1 -; }

# Joins within $1, and expects the schedule's lines to be what the awk program $2 prints.
check() {
  "$PROGRAM" join db --within $1
  awk -v n=$count "BEGIN { print \"road,chainage,side,distance,building\"; $2 }" > expected.csv
  within_seconds 30 "$PROGRAM" schedule db --within $1 --memory 1M > schedule.csv
  cmp schedule.csv expected.csv
}

echo 'A slanting road, with buildings that are close on its left and far off on its right'
load roads 'printf "1 LINESTRING (0 0"
  for (i = 1; i <= n; i++) printf ", %d %d", 40 * i, 30 * i
  print ")"'
load buildings 'for (i = 0; i < n; i++) {
  off = i % 2 ? -200000 : 2
  printf "%d POINT (%d %d)\n", n - i, 40 * i + 4 - 3 * off, 30 * i + 3 + 4 * off
}'
check 1000000000000000000 'for (i = 0; i < n; i++) {
  printf "1,%d,%s,%d\n", 50 * i + 5, i % 2 ? "right,1000000" : "left,10", n - i
}'

echo 'A road that goes round one triangle again and again'
load roads 'printf "1 LINESTRING (0 0"
  for (i = 0; i < n / 3; i++) printf ", 800000 600000, 0 900000, 0 0"
  print ")"'
load buildings 'for (i = 0; i < n; i++) printf "%d POINT (%d %d)\n", i, 8 * i + 3, 6 * i - 4'
check 5 'for (i = 0; i < n; i++) printf "1,%d,right,5,%d\n", 10 * i, i'

echo 'Short roads beside one huge building'
load roads 'for (i = 0; i < n; i++) printf "%d LINESTRING (%d 0, %d 0)\n", i, 10 * i, 10 * i + 9'
load buildings 'printf "7 POLYGON ((0 99"
  for (i = 0; i < n; i++) printf ", %d 9, %d 3", 10 * i, 10 * i + 4
  printf ", %d 99, 0 99))\n", 10 * n'
check 5 'for (i = 0; i < n; i++) printf "%d,4,left,3,7\n", i'

echo 'The same, after that building has been measured from a road that is larger still'
load roads 'for (i = 0; i < n; i++) printf "%d LINESTRING (%d 0, %d 0)\n", i, 10 * i, 10 * i + 9
  printf "%d LINESTRING (0 101", n
  for (i = 1; i <= 3 * n; i++) printf ", %d 101", 10 * i
  print ")"'
check 5 'for (i = 0; i < n; i++) printf "%d,4,left,3,7\n", i
  printf "%d,0,right,2,7\n", n'

echo 'Two million pairs on one road'
count=2000000
load roads 'printf "1 LINESTRING (0 0, %d 0)\n", 3 * n'
load buildings 'for (i = 0; i < n; i++) printf "%d POINT (%d %d)\n", i, 3 * (n - i), i % 2 ? 4 : -5'
check 5 'for (i = n - 1; i >= 0; i--) {
  printf "1,%d,%s,%d\n", 3 * (n - i), i % 2 ? "left,4" : "right,5", i
}'
"$PROGRAM" schedule db --within 5 --gap 6 > stretches.csv
diff - stretches.csv <<END
road,side,from,to,buildings,nearest
1,left,3,5999997,1000000,4
1,right,6,6000000,1000000,5
END

# The sorting has left nothing behind.
[ -z "$(ls -A db | grep -v -e '\.table$' -e '\.result$' -e '^format$')" ]
