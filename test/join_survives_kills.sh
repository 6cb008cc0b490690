#!/bin/sh
# Joins a city of a million buildings in 2 MB of memory, killing the join again and again, and
# compares the report with the answer that the city's plan gives.
set -eu
side=1000

# Buildings are 10 wide and 20 apart, and their ids are out of order.
awk -v side=$side 'BEGIN {
  for (column = 0; column < side; column++) for (row = 0; row < side; row++) {
    x = 20 * column; y = 20 * row
    printf "%d POLYGON ((%d %d, %d %d, %d %d, %d %d, %d %d))\n",
      row * side + column, x, y, x + 10, y, x + 10, y + 10, x, y + 10, x, y
  }
}' > buildings.txt

# A street crosses the whole city after every tenth row and column, exactly 5 from each side.
awk -v side=$side 'BEGIN {
  for (street = 0; street < side; street += 10) {
    at = 20 * street + 15
    printf "%d LINESTRING (0 %d", street, at
    for (along = 50; along <= 20 * side; along += 50) printf ", %d %d", along, at
    printf ")\n%d LINESTRING (%d 0, %d %d)\n", side + street, at, at, 20 * side
  }
}' > roads.txt

awk -v side=$side 'BEGIN {
  print "status,building,road"
  for (row = 0; row < side; row++) for (column = 0; column < side; column++) {
    id = row * side + column
    if (row % 10 < 2) printf "near,%d,%d\n", id, row - row % 10
    if (column % 10 < 2) printf "near,%d,%d\n", id, side + column - column % 10
    if (row % 10 >= 2 && column % 10 >= 2) printf "unaffected,%d,\n", id
  }
}' > expected.csv

"$PROGRAM" load db roads roads.txt
"$PROGRAM" load db buildings buildings.txt --memory 2M
"$PROGRAM" join db --within 5 --memory 2M --max-tiles 3 | grep unfinished

for _ in 1 2 3 4 5; do
  "$PROGRAM" join db --within 5 --memory 2M &
  joining=$!
  sleep 0.2
  "$PROGRAM" status db | grep 'within 5'
  kill -KILL $joining 2> /dev/null || true

  # It was either killed or had finished.
  code=0
  wait $joining || code=$?
  [ $code = 137 ] || [ $code = 0 ]
done

"$PROGRAM" join db --within 5 --memory 2M
"$PROGRAM" report db --within 5 > report.csv
cmp report.csv expected.csv

# The killed runs have left nothing behind.
[ "$(ls -A db | tr '\n' ' ')" = 'buildings.table format roads.table within-5.result ' ]

"$PROGRAM" join db --within 4 | grep '0 pairs, 1,000,000 unaffected'
