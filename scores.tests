import ./model
import ./samples { Sample, table_of }

test "gains are the model's, before and after swaps" (sample: Sample, swaps: [(u8, u8); 3]) {
  rows = sample.rows()
  width = sample.width
  var scores = Scores.new(table_of(rows)), order = List.filled_by(width, place => place)
  for (a, b) in swaps {
    (one, other) = (Int(a) % width, Int(b) % width)
    for place in 0..width {
      if place / 4 == one / 4 { continue }
      gains = scores.gains(one / 4, place / block_width)
      expect gains[one % 4][place % block_width] == model.gain(rows, order, one, place)
    }

    scores.swap(one, other)
    order.swap(one, other)
  }
}

test "gains are added up across more rows than one sum takes" {
  height = quads_per_sum * quad_height + 5
  row: List<i8> = [-128, -128, -128, -128, 0]
  scores = Scores.new(table_of(List.filled(height, row)))
  expect scores.gains(0, 0)[0][4] == height * 128
}
