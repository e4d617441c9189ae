order little

routine checked(x, y) {
  # pt: 0..8 | 8..16
  missing = 0
  if missing goto bad
  pt.0 = x
  pt.8 = y
  a = pt.0
  b = pt.8
  s = a + b
  return s
bad:
  return -1
}

sample checked(3, 4)

# routine  order   same  differ  skipped  record bytes  local traffic  outside traffic  accesses
# checked  little     1       0        0       16 -> 0        32 -> 0           0 -> 0    4 -> 0
# checked  big        1       0        0       16 -> 0        32 -> 0           0 -> 0    4 -> 0
#
# little: checked(3, 4) returns 7 and writes 0 bytes outside, before and after
# big: checked(3, 4) returns 7 and writes 0 bytes outside, before and after
#
# Runs: 2 the same, 0 different, 0 skipped.
