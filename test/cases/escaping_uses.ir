routine uses(out, c) {
  local a 8
  local b 8
  local d 8
  local e 16
  local f 8
  local g 8
  pa = addr a, 8
  pb = addr b, 8
  pd = addr d, 8
  pe = addr e, 8
  pf = addr f, 8
  pg = addr g, 8
  store8 [out], pa
  null = pb == 0
  pd = pd + c
  store8 [pf], 5
  if c goto past
  r = load8 f
  return null, r
past:
  r = load8 [pe+4]
  return null, r
}
sample uses(100, 0)
