#!/bin/sh
# Runs inputs with very many records, copies, calls or routines through the built program, $PROGRAM.
# Any work that grew with the square of the input, or with the size of a record, would take hours.
set -eu

expect_line() { grep -qxF -- "$1" out || { echo "expected '$1', but got: $(tail -n 8 out)"; exit 1; }; }

# Runs the program, which has to say that `f` was never compared.
never_compared() {
  code=0
  "$PROGRAM" > out 2> err || code=$?
  test "$code" = 4
  grep -q '^scalars: f was never compared' err
}

# The cuts of one store travel back along a chain of 100,000 records.
awk 'BEGIN {
  n = 100000
  print "routine f(p, v) {"
  for (i = 0; i < n; i++) print "local r" i " 32"
  print "copy r0, [p], 32"
  for (i = 1; i < n; i++) print "copy r" i ", r" i - 1 ", 32"
  print "store2 r" n - 1 "+6, v\ncopy [p], r" n - 1 ", 32\nreturn\n}"
}' | "$PROGRAM" --samples 2 --steps 10000000 > out
expect_line '  r0.6 = load2 [p+6]'
expect_line '# Runs: 4 the same, 0 different, 0 skipped.'

# One record has 100,000 small copies within it.
awk 'BEGIN {
  n = 100000
  print "routine f(p, v) {\nlocal a " 16 * n + 16
  for (i = 0; i < n; i++) print "store4 a+" 16 * i ", v\ncopy a+" 16 * i + 16 ", a+" 16 * i ", 16"
  print "copy [p], a+" 16 * n ", 16\nreturn\n}"
}' | "$PROGRAM" --samples 2 --steps 10000000 > out
expect_line '  store4 [p], a.1600000'
expect_line '# Runs: 4 the same, 0 different, 0 skipped.'

# The largest record has 100,000 overlapping copies of a gigabyte. It's too large to run.
awk 'BEGIN {
  print "routine f() {\nlocal a 4294967296"
  for (i = 0; i < 100000; i++) print "copy a+" 7 * i + 1 ", a+" 3 * i ", 1000000000"
  print "x = load8 a+4294967288\nreturn x\n}"
}' | never_compared
expect_line '  x = a.4294967288'
expect_line '# Runs: 0 the same, 0 different, 64 skipped.'

# Endless recursion is reported, and doesn't overflow the program's own stack.
printf 'routine f() {\ncall f()\nreturn\n}\n' | never_compared
expect_line '# big: f() is skipped: calls nest more than 4096 deep at `call f()` in f'

# Each of 100,000 routines that were never compared gets its own line, in order.
awk 'BEGIN { for (i = 0; i < 100000; i++) print "routine r" i "() {\ntop:\ngoto top\n}" }' > in
code=0
"$PROGRAM" in --samples 1 --steps 10 > out 2> err || code=$?
test "$code" = 4
awk '$2 != "r" NR - 1 { exit 1 } END { if (NR != 100000) exit 1 }' err
