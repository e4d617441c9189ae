order big

routine answers(x) {
  # a: 0..8 unused | 8..16
  nil = 0
  i = 1
  j = 0
  k = 1
  m = 1
  a.8 = x
  y = a.8
  return i, j, k, m, y
}

sample answers(6)

# routine  order   same  differ  skipped  record bytes  local traffic  outside traffic  accesses
# answers  big        1       0        0       16 -> 0        16 -> 0           0 -> 0    2 -> 0
# answers  little     1       0        0       16 -> 0        16 -> 0           0 -> 0    2 -> 0
#
# big: answers(6) returns 1, 0, 1, 1, 6 and writes 0 bytes outside, before and after
# little: answers(6) returns 1, 0, 1, 1, 6 and writes 0 bytes outside, before and after
#
# Runs: 2 the same, 0 different, 0 skipped.
