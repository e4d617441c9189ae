#!/bin/sh
# Tries the built program, $PROGRAM, in an empty folder.
set -eu

"$PROGRAM" --help | grep -q usage

code=0
echo 'routine' | "$PROGRAM" 2> err || code=$?
test "$code" = 2
grep -q 'line 1: expected a name' err

# A full disk must not pass for a finished comparison.
if [ -w /dev/full ]; then
  code=0
  printf 'routine f() {\nreturn\n}\n' | "$PROGRAM" > /dev/full 2> err || code=$?
  test "$code" = 3
  grep -q 'the output is incomplete' err
fi
