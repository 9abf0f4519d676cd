#!/bin/sh
# Sixteen clients keep renaming files into /new for 30 s. A list of it mustn't wait for them to stop.
set -eu

printf '/tmp/\n/new/ on 1\n' > tree
awk 'BEGIN {
  for (i = 0; i < 16000; i++) {
    print 0, "c" i % 16, "create /tmp/f" i
    print 0, "c" i % 16, "rename /tmp/f" i, "/new/f" i
  }

  print "500 ls list /new"
}' > trace

"$PROGRAM" tree trace --log > out
grep -qx 'operations: 32001 ok, 0 refused' out
test "$(awk '$2 == "ls" { print $1 }' out)" -lt 550
test "$(awk '$1 == "settled" { print $3 }' out)" -gt 25000
