routine apart(p, q) {
  store1 [p], 1
  store1 [q], 2
  x = load1 [p]
  y = load1 [q]
  return x, y
}
sample apart(64, 0x100000040)
sample apart(64, 0x8000000000000040)
