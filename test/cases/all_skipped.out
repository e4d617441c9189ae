order little

routine pick(i) {
  # v: 0..16 in memory (an unknown index reaches it)
  local v 16
  store4 v+12, 7
  x = load4 v[i of 4 by 4]
  return x
}

sample pick(4)

# routine  order   same  differ  skipped  record bytes  local traffic  outside traffic  accesses
# pick     little     0       0        1      16 -> 16         0 -> 0           0 -> 0    0 -> 0
# pick     big        0       0        1      16 -> 16         0 -> 0           0 -> 0    0 -> 0
#
# little: pick(4) is skipped: an index is out of range at `x = load4 v[i of 4 by 4]` in pick
# big: pick(4) is skipped: an index is out of range at `x = load4 v[i of 4 by 4]` in pick
#
# Runs: 0 the same, 0 different, 2 skipped.
