order little

routine apart(p, q) {
  store1 [p], 1
  store1 [q], 2
  x = load1 [p]
  y = load1 [q]
  return x, y
}

sample apart(64, 0x100000040)
sample apart(64, 0x8000000000000040)

# routine  order   same  differ  skipped  record bytes  local traffic  outside traffic  accesses
# apart    little     2       0        0        0 -> 0         0 -> 0           8 -> 8    8 -> 8
# apart    big        2       0        0        0 -> 0         0 -> 0           8 -> 8    8 -> 8
#
# little: apart(64, 0x100000040) returns 1, 2 and writes 2 bytes outside, before and after
# little: apart(64, 0x8000000000000040) returns 1, 2 and writes 2 bytes outside, before and after
# big: apart(64, 0x100000040) returns 1, 2 and writes 2 bytes outside, before and after
# big: apart(64, 0x8000000000000040) returns 1, 2 and writes 2 bytes outside, before and after
#
# Runs: 4 the same, 0 different, 0 skipped.
