order little

routine send(out, tag) {
  # a: 0..2 | 2..11 in memory (it only moves in bulk)
  local a.2 9 at 2
  a.0 = 1799
  fill a.2, 7, 9
  a.0 = tag & 0xffff
  store2 [out], a.0
  copy [out+2], a.2, 9
  return
}

sample send(4096, 258)

# routine  order   same  differ  skipped  record bytes  local traffic  outside traffic  accesses
# send     little     1       0        0       11 -> 9       24 -> 18         11 -> 11    7 -> 7
# send     big        1       0        0       11 -> 9       24 -> 18         11 -> 11    7 -> 7
#
# little: send(4096, 258) returns nothing and writes 11 bytes outside, before and after
# big: send(4096, 258) returns nothing and writes 11 bytes outside, before and after
#
# Runs: 2 the same, 0 different, 0 skipped.
