routine dead(v) {
  local a 8
  p = addr a, 8
  store8 [p], v
  x = load8 a
  return x
  return p
}
sample dead(5)
