routine back(r) {
  v = load8 [r-8]
  return v
}
routine stray(x) {
  local a 16
  p = addr a, 16
  store8 [p], x
  q = addr a+8, 8
  v = call back(q)
  return v
}
sample stray(7)
