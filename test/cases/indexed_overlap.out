order little

routine slide(i) {
  # a: 0..10 in memory (an unknown index reaches it, a copy may overlap itself) | 10..14 unused | 14..16
  local a.0 10
  store8 a.0, 0x102030405060708
  a.14 = 5
  copy a.0+6, a.0[i of 2 by 4], 4
  x = load4 a.0+6
  y = a.14
  return x, y
}

sample slide(1)

# routine  order   same  differ  skipped  record bytes  local traffic  outside traffic  accesses
# slide    little     1       0        0      16 -> 10       24 -> 20           0 -> 0    6 -> 4
# slide    big        1       0        0      16 -> 10       24 -> 20           0 -> 0    6 -> 4
#
# little: slide(1) returns 0x1020304, 5 and writes 0 bytes outside, before and after
# big: slide(1) returns 0x5060708, 5 and writes 0 bytes outside, before and after
#
# Runs: 2 the same, 0 different, 0 skipped.
