routine shift(v) {
  local a 16
  store8 a, v
  copy a+1, a, 15
  x = load8 a+1
  return x
}
sample shift(0x102030405060708)
