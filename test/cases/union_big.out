order big

routine patch(v) {
  # u: 0..1 | 1..2 | 2..4
  u.0 = v >> 24
  u.0 = u.0 & 255
  u.1 = v >> 16
  u.1 = u.1 & 255
  u.2 = v & 0xffff
  u.1 = 9
  x = u.0 << 24
  t = u.1 << 16
  x = x | t
  x = x | u.2
  return x
}

sample patch(0x11223344)

# routine  order  same  differ  skipped  record bytes  local traffic  outside traffic  accesses
# patch    big       1       0        0        4 -> 0         9 -> 0           0 -> 0    3 -> 0
#
# big: patch(0x11223344) returns 0x11093344 and writes 0 bytes outside, before and after
#
# Runs: 1 the same, 0 different, 0 skipped.
