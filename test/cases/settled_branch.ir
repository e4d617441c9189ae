routine branch(x) {
  local a 16
  p = addr a, 16
  q = p + 8
  if q goto ok
  x = 99
ok:
  store8 [q], x
  y = load8 a+8
  return y
}
sample branch(5)
