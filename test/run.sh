#!/bin/sh
# Tries the built program, $PROGRAM, in an empty folder.
set -eu

"$PROGRAM" --help | grep -q usage

code=0
echo 'routine' | "$PROGRAM" 2> err || code=$?
test "$code" = 2
grep -q 'line 1: expected a name' err
