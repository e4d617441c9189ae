routine f(load16) {
  store9 = load16 + 1
  y = load16
  goto store16
store16:
  return store9, y
}
sample f(4)
