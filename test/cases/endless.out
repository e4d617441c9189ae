order little

routine ticker(port) {
  # state: 0..4
again:
  n = state.0
  n = n + 1
  state.0 = n & 0xffffffff
  store4 [port], n
  goto again
}

sample ticker(64)

# routine  order   same  differ  skipped  record bytes  local traffic  outside traffic  accesses
# ticker   little     0       0        1        4 -> 0         0 -> 0           0 -> 0    0 -> 0
# ticker   big        0       0        1        4 -> 0         0 -> 0           0 -> 0    0 -> 0
#
# little: ticker(64) is skipped: it ran out of steps in ticker
# big: ticker(64) is skipped: it ran out of steps in ticker
#
# Runs: 0 the same, 0 different, 2 skipped.
