routine three() {
  return 0, 1, 2
}
routine g(x) {
  local a 16
  t, p, t = call three()
first:
  t = addr a, 8
  p = addr a+8, 8
next:
  store8 [t], x
  store8 [p], 2
  y = load8 a
  z = load8 a+8
  return y, z
}
sample g(5)
