test "a pool gives out each number once, and then what was put back" {
  var pool = Pool.new(2)
  expect pool.get() == 0
  expect pool.get() == 1
  expect pool.upcoming() == 2 and pool.get() is none
  pool.put(0)
  expect pool.get() == 0
}

test "the last number to come back goes first, before any new one" {
  var pool = Pool.new(3)
  for _ in 0..2 { _ = pool.get() }
  pool.put(0)
  pool.put(1)
  for number in [u32(1), 0, 2] { expect pool.get() == number }
}
