import random

fn rotated(size: Size) -> List<Int> { List.filled_by(size, place => (place + 1) % size) }

test "an order is refused if it misses a column" {
  expect Order.of([0, 0]) is none
  expect Order.of([0, 2]) is none
  expect Order.of([-1, 0]) is none
}

test "an order takes the form that its size calls for, and reads back the same" {
  (size, bytes) = each(
    (1, 0),
    (2, 64),
    (64, 64),
    (65, 192),
    (256, 384),
    (1024, 1536),
    (1025, 2050),
    (65_536, 131_072),
    (65_537, 524_296),
  )
  order = Order.of(rotated(size)) else panic("a rotation is an order")
  expect order.size_in_bytes() == bytes
  expect order.columns() == rotated(size)
}

test "gathering reads each place's column" {
  size = each(3, 257, 1025, 65_537)
  order = Order.of(rotated(size)) else panic("a rotation is an order")
  var values = List.filled(size, i8(0)), out = List.filled(size, i8(0))
  (values[0], values[size - 1]) = (7, -9)
  order.gather(values, 0, edit out)
  expect out.last_items(2) == [-9, 7]
}

test "a wide order can be gathered from any place" {
  size = each(1025, 65_537)
  order = Order.of(rotated(size)) else panic("a rotation is an order")
  var values = List.filled(size, i8(0)), last_two = [i8(0), 0]
  (values[0], values[size - 1]) = (7, -9)
  order.gather(values, size - 2, edit last_two)
  expect last_two == [-9, 7]
}

test "shuffling agrees with fetching each value, at every narrow size" {
  size = each(2..=network.max_size)
  var columns = rotated(size), rng = random.new(u32(size)), out = List.filled(size, i8(0))
  rng.shuffle(edit columns)
  order = Order.of(columns) else panic("a shuffle is an order")
  values = List.filled_by(size, column => i8(column % 251 - 128))
  order.gather(values, 0, edit out)
  expect out == columns.map(column => values[column])
  expect order.columns() == columns
}
