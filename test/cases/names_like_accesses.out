order little

routine f(load16) {
  store9 = load16 + 1
  y = load16
  goto store16
store16:
  return store9, y
}

sample f(4)

# routine  order   same  differ  skipped  record bytes  local traffic  outside traffic  accesses
# f        little     1       0        0        0 -> 0         0 -> 0           0 -> 0    0 -> 0
# f        big        1       0        0        0 -> 0         0 -> 0           0 -> 0    0 -> 0
#
# little: f(4) returns 5, 4 and writes 0 bytes outside, before and after
# big: f(4) returns 5, 4 and writes 0 bytes outside, before and after
#
# Runs: 2 the same, 0 different, 0 skipped.
