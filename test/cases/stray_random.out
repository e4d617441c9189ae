order big

routine g(i) {
  # v: 0..16 in memory (an unknown index reaches it)
  # a: 0..8 unused | 8..16 in memory (its address escapes)
  local v 16
  local a.8 8 at 40
  y = load1 v[i of 16 by 1]
  p = addr a.8, 8
  if i goto use
  return y
use:
  y = load8 [p-8]
  return y
}

# routine  order   same  differ  skipped  record bytes  local traffic  outside traffic  accesses
# g        big        1       0        2      32 -> 24         9 -> 1           0 -> 0    2 -> 1
# g        little     1       0        2      32 -> 24         9 -> 1           0 -> 0    2 -> 1
#
# big: g(0x853b5596) is skipped: an index is out of range at `y = load1 v[i of 16 by 1]` in g
# little: g(0x853b5596) is skipped: an index is out of range at `y = load1 v[i of 16 by 1]` in g
#
# Runs: 2 the same, 0 different, 4 skipped.
