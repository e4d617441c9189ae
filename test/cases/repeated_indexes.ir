routine three() {
  return 0, 1, 2
}
routine f() {
  local a 32
  store8 a+16, 7
  i, j, i = call three()
next:
  x = load8 a[i of 4 by 8]
  y = load8 a[j of 4 by 8]
  return x, y
}
sample f()
