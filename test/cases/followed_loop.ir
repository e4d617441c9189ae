routine total(x, n) {
  local pt 16
  p = addr pt, 16
  step = 2 * 4
  py = step + p
  store8 [p], x
top:
  q = py
  y = load8 [q]
  w = load8 [q-8]
  y = y + w
  store8 [py], y
  n = n - 1
  if n goto top
  p = p + 16
  p = p - 8
  s = load8 [p]
  return s
}
sample total(5, 3)
