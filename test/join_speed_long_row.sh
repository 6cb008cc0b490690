#!/bin/sh
# Joins a long row of roads and buildings, in which each box meets just one other. A million of each
# in one tile take a few seconds, but many minutes if the sweep looks on once it's past a box.
set -eu
. "$(dirname "$0")/time_limit.sh"

load_row() {
  awk -v count=$1 -v y=$3 'BEGIN {
    for (i = 0; i < count; i++) printf "%d POINT (%d %d)\n", i, 100 * i, y
  }' | "$PROGRAM" load db $2 -
}

load_row 100000 roads 0
load_row 100000 buildings 5
"$PROGRAM" join db --within 5 | grep ' 100,000 pairs, 0 unaffected'

load_row 1000000 roads 0
load_row 1000000 buildings 5
within_seconds 30 "$PROGRAM" join db --within 5 --memory 1G |
  grep '1,000,000 pairs, 0 unaff.*; 1 tile'
