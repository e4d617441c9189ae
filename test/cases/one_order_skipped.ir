routine first_byte(x) {
  local u 2
  local v 4
  store2 u, x
  i = load1 u
  y = load1 v[i of 4 by 1]
  return y
}
sample first_byte(0x0901)
