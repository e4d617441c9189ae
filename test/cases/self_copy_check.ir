routine assign(x, out) {
  local a 16
  local b 16
  store8 a, x
  store8 a+8, 7
  from = addr a, 16
  to = addr b, 16
  same = to == from
  if same goto done
  copy [to], [from], 16
done:
  copy [out], b, 16
  return same
}
sample assign(5, 4096)
