#!/bin/sh
# 10,000 clients on 1,000 servers wait out the longest crash there can be, and ask all servers as
# they do. That takes half a second, and 20 times as long if a broadcast costs a step a server.
set -eu

awk 'BEGIN { for (i = 0; i < 10000; i++) printf "/d%d/ on 1\n/s%d/f\n", i, i }' > tree
awk 'BEGIN {
  print "0 crash 1 for 1000000000000"
  for (i = 0; i < 10000; i++) print 0, "c" i, (i < 20 ? "rename /s" i "/f" : "create"), "/d" i "/f"
}' > trace

# Three servers show how fast this machine is.
start=$(date +%s)
"$PROGRAM" tree trace --servers 3 > out
timeout $((3 * ($(date +%s) - start + 1))) "$PROGRAM" tree trace --servers 1000 > out
grep -qx 'operations: 10000 ok, 0 refused' out
test "$(grep -c '/d[0-9]*/f$' out)" = 10000
