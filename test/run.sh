#!/bin/sh
# Runs the built program, $PROGRAM, in an empty folder.
set -eu

echo /a/b > tree
"$PROGRAM" tree | grep -q '0  /a/b$'
