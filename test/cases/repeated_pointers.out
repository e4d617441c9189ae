order little

routine three() {
  return 0, 1, 2
}

routine g(x) {
  # a: 0..8 | 8..16
  t, p, t = call three()
first:
next:
  a.0 = x
  a.8 = 2
  y = a.0
  z = a.8
  return y, z
}

sample g(5)

# routine  order   same  differ  skipped  record bytes  local traffic  outside traffic  accesses
# three    little     0       0        0        0 -> 0         0 -> 0           0 -> 0    0 -> 0
# g        little     1       0        0       16 -> 0        32 -> 0           0 -> 0    4 -> 0
# three    big        0       0        0        0 -> 0         0 -> 0           0 -> 0    0 -> 0
# g        big        1       0        0       16 -> 0        32 -> 0           0 -> 0    4 -> 0
#
# little: g(5) returns 5, 2 and writes 0 bytes outside, before and after
# big: g(5) returns 5, 2 and writes 0 bytes outside, before and after
#
# Runs: 2 the same, 0 different, 0 skipped.
