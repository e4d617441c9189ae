order little

routine names(a.0) {
  # a: 0..4 | 4..8
  a.4 = 0
  a.0_ = a.0 & 0xffffffff
  x = a.0_
  y = a.4
  return x, y, a.0
}

sample names(-1)

# routine  order   same  differ  skipped  record bytes  local traffic  outside traffic  accesses
# names    little     1       0        0        8 -> 0        12 -> 0           0 -> 0    3 -> 0
# names    big        1       0        0        8 -> 0        12 -> 0           0 -> 0    3 -> 0
#
# little: names(-1) returns 0xffffffff, 0, -1 and writes 0 bytes outside, before and after
# big: names(-1) returns 0xffffffff, 0, -1 and writes 0 bytes outside, before and after
#
# Runs: 2 the same, 0 different, 0 skipped.
