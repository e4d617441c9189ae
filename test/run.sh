#!/bin/sh
# Tries the built program, $PROGRAM, in an empty folder.
set -eu

"$PROGRAM" --help | grep -q usage
"$PROGRAM" --help | grep -q twentieth

code=0
echo 'routine' | "$PROGRAM" 2> err || code=$?
test "$code" = 2
grep -q 'line 1: expected a name' err

# A full disk must not pass for a finished comparison.
if [ -w /dev/full ]; then
  code=0
  printf 'routine f() {\nreturn\n}\n' | "$PROGRAM" > /dev/full 2> err || code=$?
  test "$code" = 3
  grep -q 'the output is incomplete' err
fi

# Lost output outranks a routine that was never compared, which then isn't named, and a warning.
printf 'routine g() {\np = 0x700000000000\nx = load1 [p]\nreturn\n}\n' > endless
printf 'routine f() {\ntop:\ngoto top\n}\n' >> endless
if [ -w /dev/full ]; then
  code=0
  "$PROGRAM" endless --steps 10 > /dev/full 2> err || code=$?
  test "$code" = 3
  test "$(grep -c -e 'never compared' -e warning err)" = 0
fi

# So does a closed pipe. Descriptor 4 writes to one whose only reader, 3, has gone.
mkfifo pipe
exec 3<> pipe 4> pipe 3<&-
code=0
"$PROGRAM" endless --steps 10 >&4 2> err || code=$?
test "$code" = 141
test ! -s err

# A warning changes neither the output nor the exit code, even if it can't be written.
printf 'routine f(p) {\nx = load1 [p]\nreturn\n}\nsample f(0x700000000000)\n' > stray
"$PROGRAM" stray > out 2> err
grep -q '^scalars: warning: little: f(0x700000000000) is skipped' err
"$PROGRAM" stray > again 2>&4
cmp out again
if [ -w /dev/full ]; then
  "$PROGRAM" stray > again 2> /dev/full
  cmp out again
fi
