routine ticker(port) {
  local state 4
again:
  n = load4 state
  n = n + 1
  store4 state, n
  store4 [port], n
  goto again
}
sample ticker(64)
