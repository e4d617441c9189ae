order little

routine down(n) {
  if n goto deeper
  return 0
deeper:
  n = n - 1
  x = call down(n)
  x = x + 1
  return x
}

sample down(4095)
sample down(4096)

# routine  order   same  differ  skipped  record bytes  local traffic  outside traffic  accesses
# down     little     1       0        1        0 -> 0         0 -> 0           0 -> 0    0 -> 0
# down     big        1       0        1        0 -> 0         0 -> 0           0 -> 0    0 -> 0
#
# little: down(4095) returns 4095 and writes 0 bytes outside, before and after
# little: down(4096) is skipped: calls nest more than 4096 deep at `x = call down(n)` in down
# big: down(4095) returns 4095 and writes 0 bytes outside, before and after
# big: down(4096) is skipped: calls nest more than 4096 deep at `x = call down(n)` in down
#
# Runs: 2 the same, 0 different, 2 skipped.
