order little

routine header(tag, length, out) {
  # a: 0..1 | 1..4 | 4..8 unused | 8..16
  # b: 0..1 | 1..4 | 4..8 unused | 8..16
  a.0 = tag & 255
  a.1 = length & 0xffffff
  a.8 = -1
  b.8 = a.8
  b.1 = a.1
  b.0 = a.0
  word = b.1 << 8
  word = word | b.0
  store8 [out], b.8
  return word
}

sample header(17, 0x223344, 4096)

# routine  order   same  differ  skipped  record bytes  local traffic  outside traffic   accesses
# header   little    33       0        0       32 -> 0      1848 -> 0       264 -> 264  330 -> 33
# header   big       33       0        0       32 -> 0      1848 -> 0       264 -> 264  330 -> 33
#
# little: header(17, 0x223344, 4096) returns 0x22334411 and writes 8 bytes outside, before and after
# big: header(17, 0x223344, 4096) returns 0x11223344 and writes 8 bytes outside, before and after
#
# Runs: 66 the same, 0 different, 0 skipped.
