order little

routine count(n) {
  # a: 0..8
  i = 0
top:
  more = i < n
  if more goto body
  s = a.0
  return s
body:
  s = a.0
  s = s + i
  a.0 = s
  i = i + 1
  goto top
}

routine low(n) {
  stuck = n == 99
spin:
  if stuck goto spin
  n = n & 15
  s = call count(n)
  return s
}

sample count(100)
sample low(99)
sample low(15)

# routine  order   same  differ  skipped  record bytes  local traffic  outside traffic  accesses
# count    little     2       0        3        8 -> 0      1616 -> 0           0 -> 0  202 -> 0
# low      little     5       0        1        0 -> 0       776 -> 0           0 -> 0   97 -> 0
# count    big        2       0        3        8 -> 0      1616 -> 0           0 -> 0  202 -> 0
# low      big        5       0        1        0 -> 0       776 -> 0           0 -> 0   97 -> 0
#
# little: count(100) returns 0x1356 and writes 0 bytes outside, before and after
# little: count(0x853b5596) is skipped: it ran out of steps in count
# little: low(99) is skipped: it ran out of steps in low
# little: low(15) returns 105 and writes 0 bytes outside, before and after
# big: count(100) returns 0x1356 and writes 0 bytes outside, before and after
# big: count(0x853b5596) is skipped: it ran out of steps in count
# big: low(99) is skipped: it ran out of steps in low
# big: low(15) returns 105 and writes 0 bytes outside, before and after
#
# Runs: 14 the same, 0 different, 8 skipped.
