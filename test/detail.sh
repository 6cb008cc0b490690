#!/bin/sh
# Drawing a line in more pieces mustn't change a join's report, or make it much slower. This draws
# lines in any direction, in each form that a row can have and in either table, and joins them with
# dots all around. Each join takes about a second.
set -eu

awk 'BEGIN {
  for (i = 0; i < 250000; i++) print i, "POINT (" i % 500 * 60000, int(i / 500) * 60000 ")"
}' > dots.txt

# Prints a line through the middle of the dots, in $2 pieces, whose direction is drawn from seed $1.
# The form $3 is a line, the same pieces in no order, or a ring that goes there and straight back.
line() {
  awk -v seed=$1 -v pieces=$2 -v form=$3 '
    function at(i) { return 15000000 + dx * (i - pieces / 2) " " 15000000 + dy * (i - pieces / 2) }
    BEGIN {
      srand(seed)
      dx = int(20 + 50 * rand()) * 400000 / pieces
      dy = int(20 + 50 * rand()) * 400000 / pieces * (seed % 2 ? 1 : -1)
      printf "1 %s", form == "line" ? "LINESTRING (" : form == "ring" ? "POLYGON ((" \
        : "MULTILINESTRING ("
      for (i = 0; i < pieces; i++) {
        piece = i * 7919 % pieces
        if (form != "pieces") printf "%s, ", at(i)
        else printf "%s(%s, %s)", i ? ", " : "", at(piece), at(piece + 1)
      }
      print form == "line" ? at(pieces) ")" : form == "ring" ? at(pieces) ", " at(0) "))" : ")"
    }'
}

seed=0
for form in line pieces ring; do
  for tables in 'roads buildings' 'buildings roads'; do
    set -- $tables
    seed=$((seed + 1))
    within=$((2000000 + 500000 * seed))
    echo "The $1 as a $form, from seed $seed"
    "$PROGRAM" load db $2 dots.txt
    for pieces in 2 400000; do
      line $seed $pieces $form | "$PROGRAM" load db $1 -
      timeout 20 "$PROGRAM" join db --within $within
      "$PROGRAM" report db --within $within > $pieces.csv
    done
    cmp 2.csv 400000.csv
  done
done
