# Builds a header, copies it, and reads its first two fields back as one word.
routine header(tag, length, out) {
  local a 16
  local b 16
  store1 a, tag
  store3 a+1, length
  store8 a+8, -1
  copy b, a, 16
  word = load4 b
  copy [out], b+8, 8
  return word
}

sample header(0x11, 0x223344, 4096)
