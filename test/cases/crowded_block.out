order little

routine shift(v) {
  # a: 0..16 in memory (a block has too many pieces)
  local a 16
  store8 a, v
  copy a+1, a, 15
  x = load8 a+1
  return x
}

sample shift(0x102030405060708)

# routine  order   same  differ  skipped  record bytes  local traffic  outside traffic  accesses
# shift    little     1       0        0      16 -> 16       46 -> 46           0 -> 0    6 -> 6
# shift    big        1       0        0      16 -> 16       46 -> 46           0 -> 0    6 -> 6
#
# little: shift(0x102030405060708) returns 0x102030405060708 and writes 0 bytes outside, before and after
# big: shift(0x102030405060708) returns 0x102030405060708 and writes 0 bytes outside, before and after
#
# Runs: 2 the same, 0 different, 0 skipped.
