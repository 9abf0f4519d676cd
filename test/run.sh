#!/bin/sh
# Runs the built program, $PROGRAM, on a large tree and trace, in an empty folder.
set -eu

# 100,000 files in 1,000 folders under /w, all on server 0.
awk 'BEGIN { for (i = 0; i < 100000; i++) printf "/w/p%d/d%d/f%d\n", i % 20, i % 1000, i }' > tree

# 100 clients each rename, create and list 100 times, while the network and the servers fail.
awk 'BEGIN {
  for (i = 0; i < 10000; i++) {
    client = "0 c" (i % 100)
    here = sprintf("/w/p%d/d%d", i % 20, i % 1000)
    there = sprintf("/w/p%d/d%d", i * 7 % 20, i * 7 % 1000)
    print client, "rename", here "/f" i, there "/moved" i
    print client, "create", here "/new" i
    print client, "list", there
  }

  print "500 drop 10% for 4000"
  print "500 duplicate 20% for 4000"
  print "2000 delay 50 for 500"
  for (i = 0; i < 16; i++) print 225 + i * 400, (i % 2 ? "crash" : "isolate"), i % 7, "for 150"
}' > trace

"$PROGRAM" tree trace --servers 8 > out
grep -qx 'operations: 30000 ok, 0 refused' out
test "$(grep -c '/moved[0-9]*$' out)" = 10000
test "$(grep -c '/new[0-9]*$' out)" = 10000
test "$(grep -c '/f[0-9]*$' out)" = 90000

# Every server has been given some of the files.
test "$(awk 'NF == 2 && $2 ~ /^\// { print $1 }' out | sort -u | wc -l)" -eq 8

"$PROGRAM" tree trace --servers 8 | cmp - out

# The exit code says that output was lost. A closed pipe ends it quietly, as it does other tools.
"$PROGRAM" tree trace --servers 8 >&- 2> error || echo $? > lost
test "$(cat lost)" = 3
grep -q 'the output is incomplete' error
{ "$PROGRAM" tree trace --servers 8 2> error || echo $? > closed; } | true
test "$(cat closed error)" = 141
