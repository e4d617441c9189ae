order little

routine pick(i) {
  # v: 0..16 in memory (an unknown index reaches it)
  local v 16
  store4 v+12, 7
  x = load4 v[i of 4 by 4]
  return x
}

routine twice(x) {
  y = x + x
  return y
}

sample pick(4)
sample pick(3)

# routine  order   same  differ  skipped  record bytes  local traffic  outside traffic  accesses
# pick     little     1       0        1      16 -> 16         8 -> 8           0 -> 0    2 -> 2
# twice    little     0       0        0        0 -> 0         0 -> 0           0 -> 0    0 -> 0
# pick     big        1       0        1      16 -> 16         8 -> 8           0 -> 0    2 -> 2
# twice    big        0       0        0        0 -> 0         0 -> 0           0 -> 0    0 -> 0
#
# little: pick(4) is skipped: an index is out of range at `x = load4 v[i of 4 by 4]` in pick
# little: pick(3) returns 7 and writes 0 bytes outside, before and after
# big: pick(4) is skipped: an index is out of range at `x = load4 v[i of 4 by 4]` in pick
# big: pick(3) returns 7 and writes 0 bytes outside, before and after
#
# Runs: 2 the same, 0 different, 2 skipped.
