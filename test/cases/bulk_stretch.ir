routine send(out, tag) {
  local a 11
  fill a, 7, 11
  store2 a, tag
  copy [out], a, 11
  return
}
sample send(4096, 258)
