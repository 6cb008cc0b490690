#!/bin/sh
# Tests the output and exit codes of the built program, $PROGRAM. It runs in an empty folder.
set -eu

# Runs a command, saves what it prints in the files out and err, and checks its exit code.
expect_exit() {
  expected_code=$1
  shift
  code=0
  "$@" > out 2> err || code=$?
  if [ "$code" != "$expected_code" ]; then
    echo "$*: expected exit code $expected_code, but got $code: $(cat err)"
    exit 1
  fi
}

expect_text() {
  grep -qF -- "$2" "$1" || { echo "expected '$2' in $1, but got: $(cat "$1")"; exit 1; }
}

echo '1 LINESTRING (0 0, 100 0)' > roads.txt
expect_exit 0 "$PROGRAM" load db roads roads.txt
expect_text out 'roads: 1 shape'

printf '7 POINT (50 5)\n8 POINT (50 6)\n' | expect_exit 0 "$PROGRAM" load db buildings -
expect_exit 1 "$PROGRAM" report db --within 5
expect_exit 0 "$PROGRAM" join db --within 5
expect_exit 0 "$PROGRAM" report db --within 5
printf 'status,building,road\nnear,7,1\nunaffected,8,\n' | diff - out

expect_exit 3 "$PROGRAM" load db roads missing
expect_text err 'no such file or folder'

expect_exit 0 "$PROGRAM" --help
expect_text out usage

# Output that can't be written is a failure like that of any other file.
to_full_disk() { "$PROGRAM" "$@" > /dev/full; }
for command in 'load db roads roads.txt' 'join db --within 5' 'report db --within 5' 'status db' \
  'schedule db --within 5'; do
  expect_exit 3 to_full_disk $command
  expect_text err 'the disk is full'
done

# A line that can't be named isn't skipped, and the old table stays.
printf '1 POINT (0 0)\n2 POINT EMPTY\n' > flawed.txt
errors_to_full_disk() { "$PROGRAM" "$@" 2> /dev/full; }
expect_exit 3 errors_to_full_disk load db buildings flawed.txt --skip-bad
expect_exit 0 "$PROGRAM" status db
expect_text out 'buildings: 2 shapes'
