routine g(i) {
  local v 16
  local a 16
  y = load1 v[i of 16 by 1]
  store8 a, 7
  p = addr a+8, 8
  if i goto use
  return y
use:
  y = load8 [p-8]
  return y
}
