#!/bin/sh
# Runs the commands in README.md, and expects the output that it shows.
set -eu

# Prints the blocks in the language $1, leaving out the first $2 of them.
blocks() {
  awk -v fence='```'$1 -v skipped=$2 '
    /^```/ { is_wanted = $0 == fence && ++seen > skipped; next }
    is_wanted' "$(dirname "$0")/../README.md"
}

# This stands in for the first block, which builds the program.
mkdir bin
ln -s "$PROGRAM" bin/shapejoin
blocks sh 1 > example.sh
PATH="$PWD/bin:$PATH" sh -e example.sh > printed

blocks text 0 | diff - printed
grep -q '^road,side,from,to' printed
