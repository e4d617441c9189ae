order little

routine unrolled(x, c) {
  # v: 0..4 | 4..8 | 8..12 unused | 12..16
  # w: 0..8 in memory (an unknown index reaches it)
  local w 8 at 32
  v.0 = x & 0xffffffff
  i = i + 1
  v.4 = 20
  v.12 = 30
  if c goto join
  j = 1
join:
  store4 w[j of 2 by 4], 40
  a = v.0
  b = v.4
  d = v.12
  e = load4 w
  return a, b, d, e
}

sample unrolled(10, 0)
sample unrolled(10, 1)

# routine   order   same  differ  skipped  record bytes  local traffic  outside traffic  accesses
# unrolled  little     2       0        0       24 -> 8       64 -> 16           0 -> 0   16 -> 4
# unrolled  big        2       0        0       24 -> 8       64 -> 16           0 -> 0   16 -> 4
#
# little: unrolled(10, 0) returns 10, 20, 30, 0 and writes 0 bytes outside, before and after
# little: unrolled(10, 1) returns 10, 20, 30, 40 and writes 0 bytes outside, before and after
# big: unrolled(10, 0) returns 10, 20, 30, 0 and writes 0 bytes outside, before and after
# big: unrolled(10, 1) returns 10, 20, 30, 40 and writes 0 bytes outside, before and after
#
# Runs: 4 the same, 0 different, 0 skipped.
