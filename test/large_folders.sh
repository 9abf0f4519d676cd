#!/bin/sh
# Without --log, a list costs the same however large its folder is.
set -eu

seq 0 99999 | awk '{ printf "/spool/message-%06d.eml\n", $1 }' > tree

# This takes under a second, and over a minute if each list copies the names.
seq 64 | awk '{ print "0 c" $1 " list /spool 500 times" }' > trace
timeout 20 "$PROGRAM" tree trace > out
grep -qx 'operations: 32000 ok, 0 refused' out
