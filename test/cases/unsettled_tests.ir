routine unsettled(x) {
  local a 8
  local b 8
  local c 8
  local d 8
  p = addr a, 8
  i = p == x
  q = addr b, 8
  j = 0 < q
  r = addr c, 8
  k = r != 1
  if x goto join
  s = addr d, 8
join:
  m = s == 0
  return i, j, k, m
}
sample unsettled(0)
sample unsettled(1)
