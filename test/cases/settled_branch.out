order little

routine branch(x) {
  # a: 0..8 unused | 8..16
  goto ok
  x = 99
ok:
  a.8 = x
  y = a.8
  return y
}

sample branch(5)

# routine  order   same  differ  skipped  record bytes  local traffic  outside traffic  accesses
# branch   little     1       0        0       16 -> 0        16 -> 0           0 -> 0    2 -> 0
# branch   big        1       0        0       16 -> 0        16 -> 0           0 -> 0    2 -> 0
#
# little: branch(5) returns 5 and writes 0 bytes outside, before and after
# big: branch(5) returns 5 and writes 0 bytes outside, before and after
#
# Runs: 2 the same, 0 different, 0 skipped.
