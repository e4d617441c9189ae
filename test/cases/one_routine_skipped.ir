routine twice(x) {
  y = x + x
  return y
}
routine pick(i) {
  local v 16
  store4 v+12, 7
  x = load4 v[i of 4 by 4]
  return x
}
sample twice(21)
sample pick(4)
sample pick(9)
