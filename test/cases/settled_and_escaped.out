order little

routine one_escapes(x) {
  # a: 0..8 in memory (its address escapes)
  # b: 0..8
  local a 8
  p = addr a, 8
  differ = 1
  b.0 = x
  goto ok
  return 0, 0, 0
ok:
  call set(p)
  y = load8 [p]
  z = b.0
  return differ, y, z
}

routine set(p) {
  store8 [p], 9
  return
}

sample one_escapes(5)

# routine      order   same  differ  skipped  record bytes  local traffic  outside traffic  accesses
# one_escapes  little     1       0        0       16 -> 8       32 -> 16           0 -> 0    4 -> 2
# set          little     0       0        0        0 -> 0         0 -> 0           0 -> 0    0 -> 0
# one_escapes  big        1       0        0       16 -> 8       32 -> 16           0 -> 0    4 -> 2
# set          big        0       0        0        0 -> 0         0 -> 0           0 -> 0    0 -> 0
#
# little: one_escapes(5) returns 1, 9, 5 and writes 0 bytes outside, before and after
# big: one_escapes(5) returns 1, 9, 5 and writes 0 bytes outside, before and after
#
# Runs: 2 the same, 0 different, 0 skipped.
