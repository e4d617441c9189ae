#!/bin/sh
# Routines of 200,000 lines or more, with 50,000 labels, have to take a few seconds. Work that grew
# with the square of their length would take minutes.
set -eu

# Takes a title, how many stores have to stay, and three awk programs. The first prints the top of the
# routine, the second is run for each k below n, and the third prints the bottom.
expect_stores() {
  awk 'BEGIN {
    n = 50000; print "routine f(x) {\nlocal st " n
    '"$3"'
    for (k = 0; k < n; k++) { '"$4"' }
    '"${5-}"'
    print "x = load1 st\nreturn x\n}\nsample f(0)"
  }' > in
  timeout 20 "$PROGRAM" in --samples 0 > out || { echo "failed or too slow: $1"; exit 1; }
  kept=$(grep -c '^  store1 ' out || true)
  test "$kept" = "$2" || { echo "$1: $kept stores stayed, and not $2"; exit 1; }
  grep -qxF '# Runs: 2 the same, 0 different, 0 skipped.' out
}

expect_stores 'an index that may be stepped' 50000 'print "i = 0"' '
  print "if x goto s" k "\nstore1 st[i of " n " by 1], x\ni = i + 1\ns" k ":"'

expect_stores 'a pointer that may be stepped' 50000 'print "p = addr st, " n' '
  print "if x goto s" k "\nstore1 [p], x\np = p + 1\ns" k ":"'

expect_stores 'an index that may be given a new number' 50000 'print "i = x"' '
  print "if x goto s" k "\ni = " k "\ns" k ":\nstore1 st[i of " n " by 1], x"'

expect_stores 'a pointer that may be given a new address' 50000 'print "p = addr st, 1"' '
  print "if x goto s" k "\np = addr st+" k ", 1\ns" k ":\nstore1 [p], x"'

expect_stores 'a pointer that stays known' 0 'print "p = addr st, " n' '
  print "if x goto s" k "\np = p + 0\nstore1 [p], x\ns" k ":"'

expect_stores 'an index that is known at every label, and never the same' 0 '' '
  print "if x goto s" k "\nstore1 st[i of " n " by 1], x\ns" k ":\ni = i + 1"'

expect_stores 'a new index for each label' 0 '' '
  print "i" k " = " k "\nif x goto s" k "\ns" k ":\nstore1 st[i" k " of " n " by 1], x"'

expect_stores 'loops that nest 50,000 deep' 50000 '' '
  print "s" k ":\nstore1 st[i of " n " by 1], x\ni = i + 1"' '
  for (k = n - 1; k >= 0; k--) print "if x goto s" k'

expect_stores 'jumps that go anywhere' 50000 '' '
  print "if x goto s" 7919 * k % n "\nstore1 st[i of " n " by 1], x\ni = i + 1\ns" k ":"'

expect_stores 'ten indexes that take turns' 50000 '' '
  i = "i" k % 10; print "if x goto s" k "\nstore1 st[" i " of " n " by 1], x\n" i " = " i " + 1\ns" k ":"'

# This one does grow with the square, since so many indexes are live at every label. But that's in bits.
expect_stores '200 indexes that take turns' 50000 '' '
  i = "i" k % 200; print "if x goto s" k "\nstore1 st[" i " of " n " by 1], x\n" i " = " i " + 1\ns" k ":"'
