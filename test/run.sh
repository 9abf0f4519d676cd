#!/bin/sh
# Runs the built program, $PROGRAM, in an empty folder.
set -eu

echo '/a/ on 1' > tree
echo '0 ann create /a/b' > trace
"$PROGRAM" tree trace | grep -q '^ *1  */a/b$'
