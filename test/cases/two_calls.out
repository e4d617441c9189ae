order little

routine twice(x) {
  y = x + x
  return y
}

routine neighbors(x) {
  below = x - 1
  above = x + 1
  return below, above
}

routine both(x) {
  a, b = call neighbors(x)
  c = call twice(x)
  return a, b, c
}

sample both(10)

# routine    order   same  differ  skipped  record bytes  local traffic  outside traffic  accesses
# twice      little     0       0        0        0 -> 0         0 -> 0           0 -> 0    0 -> 0
# neighbors  little     0       0        0        0 -> 0         0 -> 0           0 -> 0    0 -> 0
# both       little     1       0        0        0 -> 0         0 -> 0           0 -> 0    0 -> 0
# twice      big        0       0        0        0 -> 0         0 -> 0           0 -> 0    0 -> 0
# neighbors  big        0       0        0        0 -> 0         0 -> 0           0 -> 0    0 -> 0
# both       big        1       0        0        0 -> 0         0 -> 0           0 -> 0    0 -> 0
#
# little: both(10) returns 9, 11, 20 and writes 0 bytes outside, before and after
# big: both(10) returns 9, 11, 20 and writes 0 bytes outside, before and after
#
# Runs: 2 the same, 0 different, 0 skipped.
