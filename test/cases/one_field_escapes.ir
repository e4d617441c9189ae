routine bump(r) {
  v = load4 [r]
  v = v + 1
  store4 [r], v
  return
}
routine outer(x) {
  local a 16
  p = addr a, 16
  store8 [p], x
  store4 [p+8], 41
  p = addr a+8, 4
  call bump(p)
  p = addr a, 16
  u = load8 [p]
  w = load4 [p+8]
  return u, w
}
sample outer(7)
