# Swaps two points through a temporary. All three records dissolve.
routine swap_points(x, y) {
  local p 16
  local q 16
  local old 16
  store8 p, x
  store8 q+8, y
  copy old, p, 16
  copy p, q, 16
  copy q, old, 16
  first = load8 p+8
  second = load8 q
  return first, second
}

routine increment(counter) {
  n = load4 [counter]
  n = n + 1
  store4 [counter], n
  return
}

# The counter's address escapes, and the buckets are indexed. Only the total leaves memory.
routine histogram(bytes, size, out) {
  local stats 28
  size = size & 15
  counter = addr stats+8, 4
  i = 0
next:
  done = size <= i
  if done goto finish
  at = bytes + i
  byte = load1 [at]
  total = load8 stats
  total = total + byte
  store8 stats, total
  bucket = byte & 3
  n = load4 stats+12[bucket of 4 by 4]
  n = n + 1
  store4 stats+12[bucket of 4 by 4], n
  call increment(counter)
  i = i + 1
  goto next
finish:
  copy [out], stats, 28
  count = load4 stats+8
  return count
}

# Copies a whole page in, and uses two bytes of it.
routine peek(page) {
  local copied 4096
  copy copied, [page], 4096
  kind = load2 copied+6
  return kind
}

sample swap_points(1, 2)
sample histogram(0x1000, 10, 0x2000)
