#!/bin/sh
# Joins a town with a road network that's one row, whose pieces are in no order. That takes about a
# second, but minutes if each building is compared with most of the pieces.
set -eu
. "$(dirname "$0")/time_limit.sh"
side=500

# Each piece passes 5 from one building. 7919 is a prime, so every building has its turn.
awk -v side=$side 'BEGIN {
  printf "1 MULTILINESTRING ("
  for (piece = 0; piece < side * side; piece++) {
    at = piece * 7919 % (side * side); x = 100 * (at % side); y = 100 * int(at / side)
    printf "%s(%d %d, %d %d)", piece ? ", " : "", x, y, x + 30, y
  }
  print ")"
}' | "$PROGRAM" load db roads -

# Every other building is moved out of reach.
awk -v side=$side 'BEGIN {
  for (at = 0; at < side * side; at++) {
    print at, "POINT (" 100 * (at % side) + 10, 100 * int(at / side) + 5 + at % 2 ")"
  }
}' | "$PROGRAM" load db buildings -

within_seconds 15 "$PROGRAM" join db --within 5 | grep '125,000 pairs, 125,000 unaffected'
