order little

routine unsettled(x) {
  # a: 0..8 in memory (its address escapes)
  # b: 0..8 in memory (its address escapes)
  # c: 0..8 in memory (its address escapes)
  # d: 0..8 in memory (its address escapes)
  local a 8
  local b 8
  local c 8
  local d 8
  p = addr a, 8
  i = p == x
  q = addr b, 8
  j = 0 < q
  r = addr c, 8
  k = r != 1
  if x goto join
  s = addr d, 8
join:
  m = s == 0
  return i, j, k, m
}

sample unsettled(0)
sample unsettled(1)

# routine    order   same  differ  skipped  record bytes  local traffic  outside traffic  accesses
# unsettled  little     2       0        0      32 -> 32         0 -> 0           0 -> 0    0 -> 0
# unsettled  big        2       0        0      32 -> 32         0 -> 0           0 -> 0    0 -> 0
#
# little: unsettled(0) returns 0, 1, 1, 0 and writes 0 bytes outside, before and after
# little: unsettled(1) returns 0, 1, 1, 1 and writes 0 bytes outside, before and after
# big: unsettled(0) returns 0, 1, 1, 0 and writes 0 bytes outside, before and after
# big: unsettled(1) returns 0, 1, 1, 1 and writes 0 bytes outside, before and after
#
# Runs: 4 the same, 0 different, 0 skipped.
