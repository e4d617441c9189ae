routine slide(x, out) {
  local u 12
  p = addr u, 12
  q = p + 4
  fill [q+4], 255, 4
  store8 [p], x
  copy [q], [p], 8
  h = load2 [q]
  copy [out], [q], 8
  return h
}
sample slide(0x0102030405060708, 100)
