#!/bin/sh
# No kind of line may cost more in a long trace. 300,000 in a row take a second or two, and would
# take minutes if each had to look at the others.
set -eu

printf '/a/ on 1\n/a/f0\n' > tree

# A # stands for the line's number, and a + for the next one.
for line in 'ann create /a/d#/' 'ann list /a' 'ann rename /a/f# /a/f+' 'client# list /a' \
  'isolate 1 for 5' 'drop 9% for 5' 'duplicate 9% for 5' 'delay 9 for 5' 'crash 1 for 5'
do
  echo "$line"
  seq 0 299999 | awk -v line="$line" '
    BEGIN { gsub(/[%]/, "%%", line); gsub(/[#+]/, "%d", line) }
    { printf "%d " line "\n", $1 * 20, $1, $1 + 1 }' > trace
  timeout 30 "$PROGRAM" tree trace > out
  case "$line" in
    *for*) grep -qx 'settled at: 5999985 ms' out ;;
    *) grep -qx 'operations: 300000 ok, 0 refused' out ;;
  esac
done
