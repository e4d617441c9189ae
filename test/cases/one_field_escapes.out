order little

routine bump(r) {
  v = load4 [r]
  v = v + 1
  store4 [r], v
  return
}

routine outer(x) {
  # a: 0..8 | 8..12 in memory (its address escapes) | 12..16 unused
  local a.8 4 at 8
  a.0 = x
  store4 a.8, 41
  p = addr a.8, 4
  call bump(p)
  u = a.0
  w = load4 a.8
  return u, w
}

sample outer(7)

# routine  order   same  differ  skipped  record bytes  local traffic  outside traffic  accesses
# bump     little     0       0        0        0 -> 0         0 -> 0           0 -> 0    0 -> 0
# outer    little     1       0        0       16 -> 4       32 -> 16           0 -> 0    6 -> 4
# bump     big        0       0        0        0 -> 0         0 -> 0           0 -> 0    0 -> 0
# outer    big        1       0        0       16 -> 4       32 -> 16           0 -> 0    6 -> 4
#
# little: outer(7) returns 7, 42 and writes 0 bytes outside, before and after
# big: outer(7) returns 7, 42 and writes 0 bytes outside, before and after
#
# Runs: 2 the same, 0 different, 0 skipped.
