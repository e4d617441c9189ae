order little

routine back(r) {
  v = load8 [r-8]
  return v
}

routine stray(x) {
  # a: 0..8 unused | 8..16 in memory (its address escapes)
  local a.8 8 at 8
  q = addr a.8, 8
  v = call back(q)
  return v
}

sample stray(7)

# routine  order   same  differ  skipped  record bytes  local traffic  outside traffic  accesses
# back     little     0       0        0        0 -> 0         0 -> 0           0 -> 0    0 -> 0
# stray    little     0       0        1       16 -> 8         0 -> 0           0 -> 0    0 -> 0
# back     big        0       0        0        0 -> 0         0 -> 0           0 -> 0    0 -> 0
# stray    big        0       0        1       16 -> 8         0 -> 0           0 -> 0    0 -> 0
#
# little: stray(7) is skipped: a pointer reaches local bytes that haven't escaped at `v = load8 [r-8]` in back
# big: stray(7) is skipped: a pointer reaches local bytes that haven't escaped at `v = load8 [r-8]` in back
#
# Runs: 0 the same, 0 different, 2 skipped.
