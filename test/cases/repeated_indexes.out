order little

routine three() {
  return 0, 1, 2
}

routine f() {
  # a: 0..32 in memory (an unknown index reaches it)
  local a 32
  store8 a+16, 7
  i, j, i = call three()
next:
  x = load8 a[i of 4 by 8]
  y = load8 a[j of 4 by 8]
  return x, y
}

sample f()

# routine  order   same  differ  skipped  record bytes  local traffic  outside traffic  accesses
# three    little     0       0        0        0 -> 0         0 -> 0           0 -> 0    0 -> 0
# f        little     1       0        0      32 -> 32       24 -> 24           0 -> 0    3 -> 3
# three    big        0       0        0        0 -> 0         0 -> 0           0 -> 0    0 -> 0
# f        big        1       0        0      32 -> 32       24 -> 24           0 -> 0    3 -> 3
#
# little: f() returns 7, 0 and writes 0 bytes outside, before and after
# big: f() returns 7, 0 and writes 0 bytes outside, before and after
#
# Runs: 2 the same, 0 different, 0 skipped.
