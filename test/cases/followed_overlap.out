order big

routine slide(x, out) {
  # u: 0..2 | 2..4 | 4..6 | 6..8 | 8..10 | 10..12
  u.8 = 0xffff
  u.10 = 0xffff
  u.0 = x >> 48
  u.2 = x >> 32
  u.2 = u.2 & 0xffff
  u.4 = x >> 16
  u.4 = u.4 & 0xffff
  u.6 = x & 0xffff
  u.10 = u.6
  u.8 = u.4
  u.6 = u.2
  u.4 = u.0
  h = u.4
  store2 [out], u.4
  store2 [out+2], u.6
  store2 [out+4], u.8
  store2 [out+6], u.10
  return h
}

sample slide(0x102030405060708, 100)

# routine  order   same  differ  skipped  record bytes  local traffic  outside traffic  accesses
# slide    big        1       0        0       12 -> 0        38 -> 0           8 -> 8    7 -> 4
# slide    little     1       0        0       12 -> 0        38 -> 0           8 -> 8    7 -> 4
#
# big: slide(0x102030405060708, 100) returns 258 and writes 8 bytes outside, before and after
# little: slide(0x102030405060708, 100) returns 1800 and writes 8 bytes outside, before and after
#
# Runs: 2 the same, 0 different, 0 skipped.
