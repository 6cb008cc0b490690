#!/bin/sh
# Loads two million lines, of which every seventh is bad and one is 50 MB long, and compares the
# table with that of just the good lines.
set -eu

awk 'BEGIN {
  for (line = 1; line <= 2000000; line++) {
    if (line == 1000006) for (i = 0; i < 2500000; i++) printf "{\"type\":\"Feature\"}, "
    if (line % 7 == 0) {
      print "1 POLYGON EMPTY"
      fault = line == 1000006 ? "1: expected an id, which is a whole number of at most 64 bits" \
        : "11: expected `(`"
      print "shapejoin: skipped line " line ", column " fault > "expected.txt"
    } else {
      row = line " POINT (" line % 1000 " " int(line / 1000) ")"
      print row
      print row > "good.txt"
    }
  }
}' | "$PROGRAM" load db buildings - --skip-bad --memory 1M > out 2> named.txt

echo 'buildings: 1,714,286 shapes, 285,714 bad lines skipped' | diff - out
cmp named.txt expected.txt
"$PROGRAM" load plain buildings good.txt
cmp db/buildings.table plain/buildings.table
