# A null check and a self-copy check, as inlined code has them. Both records leave memory.
routine checked(x) {
  local a 8
  local b 8
  from = addr a, 8
  to = addr b, 8
  if from goto ok
  return -1
ok:
  store8 [from], x
  same = to == from
  if same goto done
  copy [to], [from], 8
done:
  y = load8 b
  return y
}
