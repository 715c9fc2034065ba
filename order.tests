import random

fn rotated(size: Size) -> List<Int> { List.filled_by(size, place => (place + 1) % size) }

test "an order is refused if it misses a column" {
  expect Order.of([0, 0]) is none
  expect Order.of([0, 2]) is none
  expect Order.of([-1, 0]) is none
}

test "an order takes as few bytes as its size allows, and reads back the same" {
  (size, bytes_each) = each((1, 0), (2, 1), (256, 1), (257, 2), (65_536, 2), (65_537, 8))
  order = Order.of(rotated(size)) else panic("a rotation is an order")
  expect order.size_in_bytes() == size * bytes_each
  expect order.columns() == rotated(size)
}

test "gathering reads each place's column" {
  size = each(3, 257, 65_537)
  order = Order.of(rotated(size)) else panic("a rotation is an order")
  var values = List.filled(size, i8(0)), last_two = [i8(0), 0]
  (values[0], values[size - 1]) = (7, -9)
  order.gather(values, size - 2, edit last_two)
  expect last_two == [-9, 7]
}

test "shuffling agrees with fetching each value, at every narrow size" {
  size = each(2..=256)
  var columns = rotated(size), rng = random.new(u32(size)), out = List.filled(size, i8(0))
  rng.shuffle(edit columns)
  order = Order.of(columns) else panic("a shuffle is an order")
  values = List.filled_by(size, column => i8(column - 128))
  order.gather(values, 0, edit out)
  expect out == columns.map(column => values[column])
}
