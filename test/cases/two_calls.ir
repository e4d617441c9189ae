routine twice(x) {
  y = x + x
  return y
}
routine neighbors(x) {
  below = x - 1
  above = x + 1
  return below, above
}
routine both(x) {
  a, b = call neighbors(x)
  c = call twice(x)
  return a, b, c
}
sample both(10)
