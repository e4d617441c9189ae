routine checked(x, y) {
  local pt 16
  p = addr pt, 16
  missing = p == 0
  if missing goto bad
  store8 [p], x
  store8 [p+8], y
  a = load8 [p]
  b = load8 [p+8]
  s = a + b
  return s
bad:
  return -1
}
sample checked(3, 4)
