#!/bin/sh
# A trace of 300,000 crashes, one after another, takes about a second.
set -eu

: > tree
awk 'BEGIN { for (i = 0; i < 300000; i++) print i * 20, "crash 1 for 5" }' > trace
timeout 30 "$PROGRAM" tree trace > out
grep -qx 'settled at: 5999985 ms' out
