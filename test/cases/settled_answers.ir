routine answers(x) {
  local a 16
  p = addr a, 16
  q = p + 8
  r = q - 8
  nil = 0
  i = p == r
  j = p == q
  k = q != p
  m = nil != q
  store8 a[i of 2 by 8], x
  y = load8 [q]
  return i, j, k, m, y
}
sample answers(6)
