test "a block that came back is used again before the pool grows" {
  var pool = Pool.new(3, 4)
  first = pool.allocate()
  _ = pool.allocate()
  pool.release(first)
  expect pool.free_blocks() == 2
  expect pool.allocate() == first and pool.bytes.size == 8
}

test "each block keeps its own bytes" {
  var pool = Pool.new(2, 4)
  a = pool.allocate()
  b = pool.allocate()
  pool.store(a, 0, "abcd")
  pool.store(b, 0, "wxyz")
  pool.copy_part(a, b, 1, 2)
  pool.zero(a, 3, 1)
  expect pool.load(a, 0, 4) == ['a', 'b', 'c', 0] and pool.load(b, 0, 4) == "wbcz".bytes
  expect pool.free_blocks() == 0
}
