routine unrolled(x, c) {
  local v 16
  local w 8
  store4 v[i of 4 by 4], x
  i = i + 1
  store4 v[i of 4 by 4], 20
  store4 v[3 of 4 by 4], 30
  if c goto join
  j = 1
join:
  store4 w[j of 2 by 4], 40
  a = load4 v
  b = load4 v[i of 4 by 4]
  d = load4 v+12
  e = load4 w
  return a, b, d, e
}
sample unrolled(10, 0)
sample unrolled(10, 1)
