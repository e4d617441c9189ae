order little

routine total(x, n) {
  # pt: 0..8 | 8..16
  step = 2 * 4
  pt.0 = x
top:
  y = pt.8
  w = pt.0
  y = y + w
  pt.8 = y
  n = n - 1
  if n goto top
  s = pt.8
  return s
}

sample total(5, 3)

# routine  order   same  differ  skipped  record bytes  local traffic  outside traffic  accesses
# total    little     1       0        0       16 -> 0        88 -> 0           0 -> 0   11 -> 0
# total    big        1       0        0       16 -> 0        88 -> 0           0 -> 0   11 -> 0
#
# little: total(5, 3) returns 15 and writes 0 bytes outside, before and after
# big: total(5, 3) returns 15 and writes 0 bytes outside, before and after
#
# Runs: 2 the same, 0 different, 0 skipped.
