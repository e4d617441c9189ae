order little

routine uses(out, c) {
  # a: 0..8 in memory (its address escapes)
  # b: 0..8 unused
  # d: 0..8 in memory (its address escapes)
  # e: 0..8 in memory (its address escapes) | 8..16 unused
  # f: 0..8
  # g: 0..8 unused
  local a 8
  local d 8 at 32
  local e.0 8
  pa = addr a, 8
  pd = addr d, 8
  pe = addr e.0, 8
  store8 [out], pa
  null = 0
  pd = pd + c
  f.0 = 5
  if c goto past
  r = f.0
  return null, r
past:
  r = load8 [pe+4]
  return null, r
}

sample uses(100, 0)

# routine  order   same  differ  skipped  record bytes  local traffic  outside traffic  accesses
# uses     little     1       0        0      56 -> 24        16 -> 0           8 -> 8    3 -> 1
# uses     big        1       0        0      56 -> 24        16 -> 0           8 -> 8    3 -> 1
#
# little: uses(100, 0) returns 0, 5 and writes 8 bytes outside, before and after
# big: uses(100, 0) returns 0, 5 and writes 8 bytes outside, before and after
#
# Runs: 2 the same, 0 different, 0 skipped.
