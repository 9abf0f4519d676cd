#!/bin/sh
# Runs the built program, $PROGRAM, in an empty folder.
set -eu

echo /a/b > tree
test "$("$PROGRAM" tree)" = "3 entries"
