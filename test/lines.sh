#!/bin/sh
# Servers that take time: moving folders has to help, and long lines have to be quick to simulate.
set -eu

run() { timeout 30 "$PROGRAM" tree trace "$@" > out; }
settled() { awk '$1 == "settled" { print $3 }' out; }

# 64 homes settle on eight servers in under a third of the time on one.
seq 64 | awk '{ print "/home/u" $1 "/" }' > tree
seq 64 | awk '{ print "0 c" $1 " list /home/u" $1 " 500 times" }' > trace
for seed in 1 2 3; do
  run --cost 5 --servers 1 --seed $seed
  alone=$(settled)
  test "$alone" -ge 160000
  test "$alone" -le 160020
  run --cost 5 --servers 8 --seed $seed
  grep -qx 'operations: 32000 ok, 0 refused' out
  test $((3 * $(settled))) -lt "$alone"
done

# 10,000 clients stand in one line, for one folder or for 10,000. Each run takes under a second.
seq 10000 | awk '{ print "/d" $1 "/" }' > tree
for path in '/d1/f%d' '/d%d/f'; do
  seq 10000 | awk -v path="$path" '{ printf "0 c%d create " path "\n", $1, $1 }' > trace
  for fault in '0 duplicate 50% for 1000000' '5050 crash 0 for 1000000000000'; do
    echo "$fault" >> trace
    run --cost 100 --servers 1 --waits
    grep -qx 'operations: 10000 ok, 0 refused' out
    grep -Eqx ' +0 +[0-9.]+ +20001 +10000 +10000' out
    grep -Eq '^all +10000 ' out
  done
done
