order big
routine patch(v) {
  local u 4
  store4 u, v
  store1 u+1, 9
  x = load4 u
  return x
}
sample patch(0x11223344)
