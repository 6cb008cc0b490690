#!/bin/sh
# Measures the built program's peak memory on large tables, and fails if a command takes more than
# its --memory and 4 MB for the program itself. It needs GNU time, and is run by hand:
#
#     stet build && slow/memory.sh tmp/main
set -eu
program=$(realpath "$1")
folder=$(mktemp -d)
trap 'rm -rf "$folder"' EXIT
cd "$folder"

# Runs a command that may use this many KB, and leaves what it prints in the file out.
within_kb() {
  allowed=$(($1 + 4096))
  shift
  env time -f %M -o peak "$program" "$@" > out
  echo "$(cat peak) KB of $allowed: $*"
  [ "$(cat peak)" -le $allowed ]
}

# Joins roads.txt with buildings.txt, and expects the summary to match a pattern.
check_join() {
  for kb in 1024 65536; do
    rm -rf db
    within_kb $kb load db roads roads.txt --memory ${kb}K
    within_kb $kb load db buildings buildings.txt --memory ${kb}K
    within_kb $kb join db --within 5 --memory ${kb}K
    grep "$1" out
    within_kb 0 report db --within 5
    within_kb $kb schedule db --within 5 --memory ${kb}K
    within_kb $kb schedule db --within 5 --gap 0 --memory ${kb}K
  done
}

echo 'A town that can be split into tiles'
awk 'BEGIN {
  for (i = 0; i < 3000000; i++) print i, "POINT (" i % 1000 * 20, int(i / 1000) * 20 ")"
}' > buildings.txt
awk 'BEGIN {
  for (i = 0; i < 300; i++) print i, "LINESTRING (0", i * 200 + 5 ", 20000", i * 200 + 5 ")"
}' > roads.txt
check_join '300,000 pairs, 2,700,000 unaffected'

echo 'Buildings on one spot, which no split helps'
awk 'BEGIN { for (i = 0; i < 2000000; i++) print i, "POINT (0 0)" }' > buildings.txt
check_join '2,000,000 pairs, 0 unaffected .*(1 in blocks)'

echo 'The least memory, which makes the most sorted runs'
within_kb 1 load db buildings buildings.txt --memory 1K

echo 'Long roads that all pass one building'
echo '1 POINT (0 0)' > buildings.txt
awk 'BEGIN {
  for (x = 1; x <= 200; x++) rest = rest ", " x " " x % 2
  for (i = 0; i < 20000; i++) print i, "LINESTRING (0 0" rest ")"
}' > roads.txt
check_join '20,000 pairs, 0 unaffected'

# Loads the file wrong.txt, which has to be refused with this message, skipping or not.
check_refusal() {
  for option in '' --skip-bad; do
    code=0
    env time -qf %M -o peak "$program" load db roads wrong.txt --memory 1M $option 2> err || code=$?
    echo "$(cat peak) KB of 5120: $(cat err)"
    [ $code = 1 ]
    [ "$(cat peak)" -le 5120 ]
    grep -qF "$1" err
    "$program" status db | grep -q 'roads: 20,000 shapes'
  done
}

echo 'Files of the wrong kind, which are all one line'
yes '{"type":"Feature"},' | head -c 300000000 | tr -d '\n' > wrong.txt
check_refusal 'line 1, column 1:'
yes '1 POINT (0 0)' | head -c 500000000 | tr '\n' '\r' > wrong.txt
check_refusal 'line 1, column 15:'

echo 'That line and millions of short bad ones, skipped before a good one'
{ yes '1 POLYGON EMPTY' | head -n 3000001; echo '1 POINT (0 0)'; } >> wrong.txt
within_kb 1024 load db roads wrong.txt --skip-bad --memory 1M 2> err
grep '1 shape, 3,000,001 bad lines skipped' out
