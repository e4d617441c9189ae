routine f(x) {
  local a 16
  store8 a, 7
  p = addr a+8, 8
  y = 0
  if x goto use
  return y
use:
  y = call before(p)
  return y
}
routine before(p) {
  y = load8 [p-8]
  return y
}
sample f(0)
sample f(1)
