#!/bin/sh
# Clients that give up: an outage fails operations, and what they leave behind is quick to simulate.
set -eu

run() { timeout 30 "$PROGRAM" tree trace "$@" > out; }

# One server of eight is down for a minute, and nobody waits longer than the limit.
seq 64 | awk '{ print "/home/u" $1 "/" }' > tree
seq 64 | awk '{ print "0 c" $1 " list /home/u" $1 " 500 times" }' > trace
echo '5000 crash 1 for 60000' >> trace
run --cost 5 --servers 8 --timeout 3000 --waits
awk '$1 == "operations:" { exit !($2 + $6 == 32000 && $4 == 0 && $6 >= 20) }' out
grep -Eqx 'all +32000 +[0-9]+ +[0-9]+ +3000' out

# A crash strands a rename into /b, so 300,000 lists time out and stay in its queue. That takes a
# second or two, and over a minute if taking the first from a queue moves the rest.
printf '/a/ on 1\n/a/f\n/b/ on 2\n' > tree
printf '0 bo rename /a/f /b/f\n18 crash 1 for 100000000\n100 ann list /b 300000 times\n' > trace
run --timeout 100
grep -qx 'operations: 0 ok, 0 refused, 300001 timed out' out
grep -q ' /a/f$' out

# 10,000 clients rename in one line. All but the first nine time out, and keep their old names.
seq 10000 | awk '{ print "/old" $1 }' > tree
seq 10000 | awk '{ print "0 c" $1 " rename /old" $1 " /new" $1 }' > trace
run --cost 100 --servers 1 --timeout 1000
grep -qx 'operations: 9 ok, 0 refused, 9991 timed out' out
grep -Eqx ' +0 +[0-9.]+ +10001 +10000 +10000' out
test "$(grep -c '/new[0-9]*$' out)" = 9
