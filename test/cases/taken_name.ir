routine names(a.0) {
  local a 8
  store4 a, a.0
  x = load4 a
  y = load4 a+4
  return x, y, a.0
}
sample names(-1)
