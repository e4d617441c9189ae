routine slide(i) {
  local a 16
  store8 a, 0x0102030405060708
  store2 a+14, 5
  copy a+6, a[i of 2 by 4], 4
  x = load4 a+6
  y = load2 a+14
  return x, y
}
sample slide(1)
