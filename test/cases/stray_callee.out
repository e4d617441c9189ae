order little

routine f(x) {
  # a: 0..8 unused | 8..16 in memory (its address escapes)
  local a.8 8 at 8
  p = addr a.8, 8
  y = 0
  if x goto use
  return y
use:
  y = call before(p)
  return y
}

routine before(p) {
  y = load8 [p-8]
  return y
}

sample f(0)
sample f(1)

# routine  order   same  differ  skipped  record bytes  local traffic  outside traffic  accesses
# f        little     1       0        1       16 -> 8         8 -> 0           0 -> 0    1 -> 0
# before   little     0       0        0        0 -> 0         0 -> 0           0 -> 0    0 -> 0
# f        big        1       0        1       16 -> 8         8 -> 0           0 -> 0    1 -> 0
# before   big        0       0        0        0 -> 0         0 -> 0           0 -> 0    0 -> 0
#
# little: f(0) returns 0 and writes 0 bytes outside, before and after
# little: f(1) is skipped: a pointer reaches local bytes that haven't escaped at `y = load8 [p-8]` in before
# big: f(0) returns 0 and writes 0 bytes outside, before and after
# big: f(1) is skipped: a pointer reaches local bytes that haven't escaped at `y = load8 [p-8]` in before
#
# Runs: 2 the same, 0 different, 2 skipped.
