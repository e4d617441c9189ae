# Reaches its fields by their addresses. Only the last one's escapes.
routine fields(x) {
  local a 24
  p = addr a, 24
  q = p + 8
  store8 [q], x
  i = 1
  y = load8 a[i of 2 by 8]
  p = addr a+16, 8
  call show(p)
  return y
}

routine show(p) {
  return
}
