order little

routine twice(x) {
  y = x + x
  return y
}

routine pick(i) {
  # v: 0..16 in memory (an unknown index reaches it)
  local v 16
  store4 v+12, 7
  x = load4 v[i of 4 by 4]
  return x
}

sample twice(21)
sample pick(4)
sample pick(9)

# routine  order   same  differ  skipped  record bytes  local traffic  outside traffic  accesses
# twice    little     1       0        0        0 -> 0         0 -> 0           0 -> 0    0 -> 0
# pick     little     0       0        2      16 -> 16         0 -> 0           0 -> 0    0 -> 0
# twice    big        1       0        0        0 -> 0         0 -> 0           0 -> 0    0 -> 0
# pick     big        0       0        2      16 -> 16         0 -> 0           0 -> 0    0 -> 0
#
# little: twice(21) returns 42 and writes 0 bytes outside, before and after
# little: pick(4) is skipped: an index is out of range at `x = load4 v[i of 4 by 4]` in pick
# little: pick(9) is skipped: an index is out of range at `x = load4 v[i of 4 by 4]` in pick
# big: twice(21) returns 42 and writes 0 bytes outside, before and after
# big: pick(4) is skipped: an index is out of range at `x = load4 v[i of 4 by 4]` in pick
# big: pick(9) is skipped: an index is out of range at `x = load4 v[i of 4 by 4]` in pick
#
# Runs: 2 the same, 0 different, 4 skipped.
