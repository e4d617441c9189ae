order little

routine dead(v) {
  # a: 0..8
  p = 0
  a.0 = v
  x = a.0
  return x
  return p
}

sample dead(5)

# routine  order   same  differ  skipped  record bytes  local traffic  outside traffic  accesses
# dead     little     1       0        0        8 -> 0        16 -> 0           0 -> 0    2 -> 0
# dead     big        1       0        0        8 -> 0        16 -> 0           0 -> 0    2 -> 0
#
# little: dead(5) returns 5 and writes 0 bytes outside, before and after
# big: dead(5) returns 5 and writes 0 bytes outside, before and after
#
# Runs: 2 the same, 0 different, 0 skipped.
