routine down(n) {
  if n goto deeper
  return 0
deeper:
  n = n - 1
  x = call down(n)
  x = x + 1
  return x
}
sample down(4095)
sample down(4096)
