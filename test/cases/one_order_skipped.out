order little

routine first_byte(x) {
  # u: 0..1 | 1..2 unused
  # v: 0..4 in memory (an unknown index reaches it)
  local v 4 at 16
  u.0 = x & 255
  i = u.0
  y = load1 v[i of 4 by 1]
  return y
}

sample first_byte(2305)

# routine     order   same  differ  skipped  record bytes  local traffic  outside traffic  accesses
# first_byte  little     1       0        0        6 -> 4         4 -> 1           0 -> 0    3 -> 1
# first_byte  big        0       0        1        6 -> 4         0 -> 0           0 -> 0    0 -> 0
#
# little: first_byte(2305) returns 0 and writes 0 bytes outside, before and after
# big: first_byte(2305) is skipped: an index is out of range at `y = load1 v[i of 4 by 1]` in first_byte
#
# Runs: 1 the same, 0 different, 1 skipped.
