#!/bin/sh
# Joins a route of a million short stretches, half running east and half north, in one tile. That
# takes a few seconds, but minutes if the whole tile is swept along either axis.
set -eu

awk 'BEGIN { for (i = 0; i < 500000; i++) {
  printf "%d LINESTRING (%d 0, %d 0)\n", 2 * i, 10 * i, 10 * i + 10
  printf "%d LINESTRING (0 %d, 0 %d)\n", 2 * i + 1, 10 * i, 10 * i + 10
} }' | "$PROGRAM" load db roads -
awk 'BEGIN { for (i = 0; i < 500000; i++) {
  printf "%d POINT (%d 5)\n%d POINT (5 %d)\n", 2 * i, 10 * i + 5, 2 * i + 1, 10 * i + 5
} }' | "$PROGRAM" load db buildings -

timeout 40 "$PROGRAM" join db --within 5 --memory 1G | grep ' 1,000,002 pairs, 0 unaffected'
