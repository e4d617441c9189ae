routine choose(c) {
  local a 8
  local b 8
  local d 8
  p = addr a, 8
  q = addr d, 8
  store8 [q], 3
  if c goto join
  p = addr b, 8
  q = 0
join:
  store8 [p], 9
  x = load8 a
  y = load8 b
  z = load8 d
  return x, y, z
}
routine walk(x) {
  local v 16
  p = addr v, 16
  n = 2
top:
  store8 [p], x
  p = p + 8
  n = n - 1
  if n goto top
  r = load8 v+8
  return r
}
routine maybe(c, out) {
  local a 8
  if c goto write
  out = addr a, 8
write:
  store8 [out], 6
  r = load8 a
  return r
}
sample choose(0)
sample choose(1)
sample walk(4)
sample maybe(0, 100)
sample maybe(1, 100)
