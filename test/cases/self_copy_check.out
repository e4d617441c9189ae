order little

routine assign(x, out) {
  # a: 0..8 | 8..16
  # b: 0..8 | 8..16
  a.0 = x
  a.8 = 7
  same = 0
  if same goto done
  b.8 = a.8
  b.0 = a.0
done:
  store8 [out], b.0
  store8 [out+8], b.8
  return same
}

sample assign(5, 4096)

# routine  order   same  differ  skipped  record bytes  local traffic  outside traffic  accesses
# assign   little     1       0        0       32 -> 0        64 -> 0         16 -> 16   10 -> 2
# assign   big        1       0        0       32 -> 0        64 -> 0         16 -> 16   10 -> 2
#
# little: assign(5, 4096) returns 0 and writes 16 bytes outside, before and after
# big: assign(5, 4096) returns 0 and writes 16 bytes outside, before and after
#
# Runs: 2 the same, 0 different, 0 skipped.
