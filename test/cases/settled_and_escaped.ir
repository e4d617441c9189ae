routine one_escapes(x) {
  local a 8
  local b 8
  p = addr a, 8
  q = addr b, 8
  differ = p != q
  store8 [q], x
  if p goto ok
  return 0, 0, 0
ok:
  call set(p)
  y = load8 [p]
  z = load8 [q]
  return differ, y, z
}
routine set(p) {
  store8 [p], 9
  return
}
sample one_escapes(5)
