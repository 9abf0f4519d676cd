#!/bin/sh
# Without --log, a list costs the same however large its folder is.
set -eu

seq 0 99999 | awk '{ printf "/spool/message-%06d.eml\n", $1 }' > tree

# This takes under a second, and over a minute if each list copies the names.
seq 64 | awk '{ print "0 c" $1 " list /spool 500 times" }' > trace
timeout 20 "$PROGRAM" tree trace > out
grep -qx 'operations: 32000 ok, 0 refused' out

# The same goes for any options, and whatever else happens there, so no cache of a listing will do.
for others in 'create /spool/new-#' 'rename /spool/message-#.eml /spool/old-#' 'list /'; do
  seq 64 | awk '{ print "0 c" $1 " list /spool 500 times" }' > trace
  seq 30000 | awk -v line="$others" '
    BEGIN { gsub(/#/, "%06d", line) }
    { printf "0 other%d " line "\n", $1 % 64, $1, $1 }' >> trace
  printf '0 duplicate 50%% for 5000\n2000 drop 20%% for 2000\n6000 crash 0 for 300\n' >> trace
  for options in '' '--cost 1 --timeout 60000 --waits'; do
    echo "$others $options"
    timeout 20 "$PROGRAM" tree trace $options > out
    grep -q '^operations: 62000 ok, 0 refused' out
  done
done
