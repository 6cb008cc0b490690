#!/bin/sh
# More --memory mustn't change a join's report, or make it much slower. This tries the input that
# once was slow, and then others of its kind.
set -eu
. "$(dirname "$0")/time_limit.sh"

# A million short stretches, half running east and half north, are joined in one tile. That takes a
# few seconds, but minutes if the whole tile is swept along either axis.
echo 'A bent route'
awk 'BEGIN { for (i = 0; i < 500000; i++) {
  printf "%d LINESTRING (%d 0, %d 0)\n", 2 * i, 10 * i, 10 * i + 10
  printf "%d LINESTRING (0 %d, 0 %d)\n", 2 * i + 1, 10 * i, 10 * i + 10
} }' | "$PROGRAM" load db roads -
awk 'BEGIN { for (i = 0; i < 500000; i++) {
  printf "%d POINT (%d 5)\n%d POINT (5 %d)\n", 2 * i, 10 * i + 5, 2 * i + 1, 10 * i + 5
} }' | "$PROGRAM" load db buildings -

within_seconds 20 "$PROGRAM" join db --within 5 --memory 1G | grep ' 1,000,002 pairs, 0 unaffected'
rm -r db

# Each layout is joined in small tiles and then in one, which takes a second or so.
echo 'Drawn layouts in which shapes line up both ways'

# Prints 400,000 shapes, in $2 legs that are drawn from seed $1. Each leg runs east or north, and
# its shapes may be long ones that lie across it. They're moved $3 along it, and come in no order.
layout() {
  awk -v seed=$1 -v legs=$2 -v shift=$3 'BEGIN {
    srand(seed)
    for (leg = 0; leg < legs; leg++) {
      start[leg] = leg * 3000000 + int(100000 * rand())
      width[leg] = rand() < 0.5 ? 3 : int(2000000 * rand())
    }
    for (id = 0; id < 400000; id++) {
      at = id * 7919 % 400000; leg = at % legs
      along = start[leg] + 10 * int(at / legs) + shift
      from = start[leg] + int(3 * rand()); to = from + width[leg]
      if (leg % 2) printf "%d LINESTRING (%d %d, %d %d)\n", id, from, along, to, along
      else printf "%d LINESTRING (%d %d, %d %d)\n", id, along, from, along, to
    }
  }'
}

for seed in 1 2 3; do
  legs=$((2 * (1 + seed / 3)))
  layout $seed $legs 0 | "$PROGRAM" load db roads -
  layout $seed $legs 4 | "$PROGRAM" load db buildings -
  for memory in 2M 1G; do
    "$PROGRAM" drop db --within 5
    within_seconds 10 "$PROGRAM" join db --within 5 --memory $memory |
      grep ' 400,000 pairs, 0 unaffected'
    "$PROGRAM" report db --within 5 > $memory.csv
  done
  cmp 2M.csv 1G.csv
done
