#!/bin/sh
# Joins a finely drawn, slanting road with a town, within a wide distance. Each join takes a few
# seconds, but minutes if a house is compared with every piece in a square around it.
set -eu

awk 'BEGIN { split("0 0 6 0 6 2 9 2 9 9 7 9 7 6 3 6 3 9 0 9 0 0", p)
  for (x = 0; x < 21200000; x += 20000) for (y = 0; y < 21200000; y += 20000) {
    printf "%d POLYGON ((", ++n
    for (i = 1; i < 22; i += 2) {
      printf "%s%d %d", (i > 1 ? ", " : ""), x + 1000 * p[i], y + 1000 * p[i + 1]
    }
    print "))"
  }
}' | "$PROGRAM" load db buildings -

# Joins the road in $1 rows of $2 pieces each.
join_road() {
  awk -v rows=$1 -v pieces=$2 'BEGIN { for (row = 0; row < rows; row++) {
    printf "%d LINESTRING (", row + 1
    for (i = 0; i <= pieces; i++) {
      at = int(21200000 * (row * pieces + i) / (rows * pieces))
      printf "%s%d %d", i ? ", " : "", at, at
    }
    print ")"
  } }' | "$PROGRAM" load db roads -
  timeout 40 "$PROGRAM" join db --within 2000000
  "$PROGRAM" report db --within 2000000 > report.csv
}

for rows in 1 30; do
  join_road $rows 1
  mv report.csv expected.csv
  join_road $rows $((100000 / rows))
  cmp report.csv expected.csv
  [ $rows != 1 ] || [ "$(grep -c ^near report.csv)" = 279958 ]
done
