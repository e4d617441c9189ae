routine count(n) {
  local a 8
  i = 0
top:
  more = i < n
  if more goto body
  s = load8 a
  return s
body:
  s = load8 a
  s = s + i
  store8 a, s
  i = i + 1
  goto top
}
routine low(n) {
  stuck = n == 99
spin:
  if stuck goto spin
  n = n & 15
  s = call count(n)
  return s
}
sample count(100)
sample low(99)
sample low(15)
