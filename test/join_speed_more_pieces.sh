#!/bin/sh
# Drawing a line in more pieces mustn't change a join's report, or make it much slower. This tries
# the input that once was slow, and then others of its kind.
set -eu
. "$(dirname "$0")/time_limit.sh"

# Each join takes a few seconds, but minutes if a house is compared with every piece in a square
# around it.
echo 'A finely drawn, slanting road through a town, within a wide distance'
awk 'BEGIN { split("0 0 6 0 6 2 9 2 9 9 7 9 7 6 3 6 3 9 0 9 0 0", p)
  for (x = 0; x < 21200000; x += 20000) for (y = 0; y < 21200000; y += 20000) {
    printf "%d POLYGON ((", ++n
    for (i = 1; i < 22; i += 2) {
      printf "%s%d %d", (i > 1 ? ", " : ""), x + 1000 * p[i], y + 1000 * p[i + 1]
    }
    print "))"
  }
}' | "$PROGRAM" load db buildings -

# Joins the road in $1 rows of $2 pieces each.
join_road() {
  awk -v rows=$1 -v pieces=$2 'BEGIN { for (row = 0; row < rows; row++) {
    printf "%d LINESTRING (", row + 1
    for (i = 0; i <= pieces; i++) {
      at = int(21200000 * (row * pieces + i) / (rows * pieces))
      printf "%s%d %d", i ? ", " : "", at, at
    }
    print ")"
  } }' | "$PROGRAM" load db roads -
  within_seconds 20 "$PROGRAM" join db --within 2000000
  "$PROGRAM" report db --within 2000000 > report.csv
}

for rows in 1 30; do
  join_road $rows 1
  mv report.csv expected.csv
  join_road $rows $((100000 / rows))
  cmp report.csv expected.csv
  [ $rows != 1 ] || [ "$(grep -c ^near report.csv)" = 279958 ]
done
rm -r db

# The lines have each form that a row can have, and go in either table. Each join takes about a
# second.
echo 'Drawn lines in any direction, with dots all around'
awk 'BEGIN {
  for (i = 0; i < 250000; i++) print i, "POINT (" i % 500 * 60000, int(i / 500) * 60000 ")"
}' > dots.txt

# Prints a line through the middle of the dots, in $2 pieces, whose direction is drawn from seed $1.
# The form $3 is a line, the same pieces in no order, or a ring that goes there and straight back.
line() {
  awk -v seed=$1 -v pieces=$2 -v form=$3 '
    function at(i) { return 15000000 + dx * (i - pieces / 2) " " 15000000 + dy * (i - pieces / 2) }
    BEGIN {
      srand(seed)
      dx = int(20 + 50 * rand()) * 400000 / pieces
      dy = int(20 + 50 * rand()) * 400000 / pieces * (seed % 2 ? 1 : -1)
      printf "1 %s", form == "line" ? "LINESTRING (" : form == "ring" ? "POLYGON ((" \
        : "MULTILINESTRING ("
      for (i = 0; i < pieces; i++) {
        piece = i * 7919 % pieces
        if (form != "pieces") printf "%s, ", at(i)
        else printf "%s(%s, %s)", i ? ", " : "", at(piece), at(piece + 1)
      }
      print form == "line" ? at(pieces) ")" : form == "ring" ? at(pieces) ", " at(0) "))" : ")"
    }'
}

seed=0
for form in line pieces ring; do
  for tables in 'roads buildings' 'buildings roads'; do
    set -- $tables
    seed=$((seed + 1))
    within=$((2000000 + 500000 * seed))
    echo "The $1 as a $form, from seed $seed"
    "$PROGRAM" load db $2 dots.txt
    for pieces in 2 400000; do
      line $seed $pieces $form | "$PROGRAM" load db $1 -
      within_seconds 10 "$PROGRAM" join db --within $within
      "$PROGRAM" report db --within $within > $pieces.csv
    done
    cmp 2.csv 400000.csv
  done
done
