#!/bin/sh
# Routines of about 50,000 lines, with 2,000 labels and 6,000 `addr` statements, have to take a few
# seconds at most, whatever shape their jumps have. Each takes under a second.
set -eu

# Takes a title, how many `addr` statements have to stay, and an awk program that prints a body.
expect_kept() {
  awk 'function line(text) { print text; lines++ }
    BEGIN { n = 2000; line("routine f(x) {"); for (i = 0; i < n; i++) line("local r" i " 24") }
    BEGIN { '"$3"' }
    BEGIN { line("return x\n}"); if (lines < 48000) exit 1 }' > in
  timeout 10 "$PROGRAM" in > out || { echo "failed or too slow: $1"; exit 1; }
  kept=$(grep -c ' = addr ' out || true)
  test "$kept" = "$2" || { echo "$1: $kept addresses stayed, and not $2"; exit 1; }
  grep -qxF '# Runs: 64 the same, 0 different, 0 skipped.' out
}

# Each block takes three addresses, and uses those of the block before it too.
block='for (j = 0; j < 3; j++) {
  p = "p" i "_" j; before = "p" (i ? i - 1 : 0) "_" j
  line(p " = addr r" i "+" 8 * j ", 8"); line("q = " p " + 4"); line("store4 [q], x")
  line("y = load4 [" before "]"); line("x = x + y"); line("y = load4 [" before "+4]"); line("x = x + y")
}'

expect_kept 'each block jumps back to the one before' 0 'for (i = 0; i < n; i++) {
  line("l" i ":"); '"$block"'; line("x = x + 1"); line("if 0 goto l" (i ? i - 1 : 0))
}'

expect_kept 'loops that nest 2,000 deep' 0 '
  for (i = 0; i < n; i++) { line("l" i ":"); '"$block"'; line("x = x + 1") }
  for (i = n - 1; i >= 0; i--) line("if 0 goto l" i)'

# It takes 40,000 laps of the loop for the index to change.
expect_kept 'a long chain of copies in a loop' 0 'for (i = 0; i < n; i++) {
  line("l" i ":")
  for (j = 0; j < 3; j++) line("p = addr r" i "+" 8 * j ", 8")
  for (j = 20 * i; j < 20 * i + 20; j++) line("v" j " = v" j + 1)
}
line("v" 20 * n " = 1\nif 0 goto l0\nx = load1 r0[v0 of 2 by 1]")'
grep -qF '[v0 of 2 by 1]' out

expect_kept 'every address reaches every label' 6000 'for (i = 0; i < n; i++) {
  line("l" i ":"); line("x = load1 [p]")
  for (j = 0; j < 3; j++) {
    line("p = addr r" i "+" 8 * j ", 8")
    for (k = 0; k < 7; k++) line("if 0 goto l" (37 * i + 101 * j + 499 * k) % n)
  }
}'

# Each block checks its three addresses against 0, and against those of the block before it. The
# answers are its indexes.
expect_kept 'every address is tested' 0 'for (i = 0; i < n; i++) {
  line("l" i ":")
  for (j = 0; j < 3; j++) line("p" i "_" j " = addr r" i "+" 8 * j ", 8")
  for (j = 0; j < 3; j++) {
    p = "p" i "_" j; before = "p" (i ? i - 1 : 0) "_" (j + 1) % 3
    line("c = " p " == 0"); line("if c goto l" (i ? i - 1 : 0)); line("store4 [" p "], x")
    line("c = " p " != " before); line("y = load4 r" i "[c of 2 by 8]"); line("x = x + y")
  }
  line("if p" i "_0 goto l" i + 1); line("x = 0")
}
line("l" n ":")'
test "$(grep -c -e ' [=!]= ' -e ' of 2 by ' -e 'if p' out)" = 0
