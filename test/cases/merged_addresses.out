order little

routine choose(c) {
  # a: 0..8 in memory (its address escapes)
  # b: 0..8 in memory (its address escapes)
  # d: 0..8
  local a 8
  local b 8
  p = addr a, 8
  d.0 = 3
  if c goto join
  p = addr b, 8
  q = 0
join:
  store8 [p], 9
  x = load8 a
  y = load8 b
  z = d.0
  return x, y, z
}

routine walk(x) {
  # v: 0..16 in memory (its address escapes)
  local v 16
  p = addr v, 16
  n = 2
top:
  store8 [p], x
  p = p + 8
  n = n - 1
  if n goto top
  r = load8 v+8
  return r
}

routine maybe(c, out) {
  # a: 0..8 in memory (its address escapes)
  local a 8
  if c goto write
  out = addr a, 8
write:
  store8 [out], 6
  r = load8 a
  return r
}

sample choose(0)
sample choose(1)
sample walk(4)
sample maybe(0, 100)
sample maybe(1, 100)

# routine  order   same  differ  skipped  record bytes  local traffic  outside traffic  accesses
# choose   little     2       0        0      24 -> 16       80 -> 48           0 -> 0   10 -> 6
# walk     little     1       0        0      16 -> 16       24 -> 24           0 -> 0    3 -> 3
# maybe    little     2       0        0        8 -> 8       24 -> 24           8 -> 8    4 -> 4
# choose   big        2       0        0      24 -> 16       80 -> 48           0 -> 0   10 -> 6
# walk     big        1       0        0      16 -> 16       24 -> 24           0 -> 0    3 -> 3
# maybe    big        2       0        0        8 -> 8       24 -> 24           8 -> 8    4 -> 4
#
# little: choose(0) returns 0, 9, 3 and writes 0 bytes outside, before and after
# little: choose(1) returns 9, 0, 3 and writes 0 bytes outside, before and after
# little: walk(4) returns 4 and writes 0 bytes outside, before and after
# little: maybe(0, 100) returns 6 and writes 0 bytes outside, before and after
# little: maybe(1, 100) returns 0 and writes 8 bytes outside, before and after
# big: choose(0) returns 0, 9, 3 and writes 0 bytes outside, before and after
# big: choose(1) returns 9, 0, 3 and writes 0 bytes outside, before and after
# big: walk(4) returns 4 and writes 0 bytes outside, before and after
# big: maybe(0, 100) returns 6 and writes 0 bytes outside, before and after
# big: maybe(1, 100) returns 0 and writes 8 bytes outside, before and after
#
# Runs: 10 the same, 0 different, 0 skipped.
