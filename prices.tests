import ./model
import ./samples { Mix, Sample, drawn_rows, table_of }

fn pricer_of(rows: model.Rows) -> Pricer { Pricer.new(table_of(rows), 0, rows.size) }

// The group's gains are the model's, and none is offered within the group or beyond the table.
fn expect_gains(pricer: Pricer, rows: model.Rows, order: [Int], group: Size) {
  for place in 4 * group..4 * group + 4 {
    for other in 0..order.size.round_up(block_width) {
      if other / 4 == group or max(place, other) >= order.size {
        expect pricer.gain(place, other) <= 0
      } else {
        expect pricer.gain(place, other) == model.gain(rows, order, place, other)
      }
    }
  }
}

test "gains are the model's, before and after swaps" (sample: Sample, swaps: [(u8, u8); 3]) {
  rows = sample.rows()
  width = sample.width
  var pricer = pricer_of(rows), order = List.filled_by(width, place => place)
  for (a, b) in swaps {
    (one, other) = (Int(a) % width, Int(b) % width)
    pricer.try_swaps(one / 4, List.filled_by(width.ceil_div(block_width), block => Size(block)))
    expect_gains(pricer, rows, order, one / 4)

    pricer.swap(one, other)
    order.swap(one, other)

    // The search never makes such a swap, or retries after one.
    if one / 4 == other / 4 { continue }
    pricer.retry_swaps(one, [other / block_width])
    expect_gains(pricer, rows, order, one / 4)
  }
}

test "gains are added up across many rows" {
  height = 262_149
  row: List<i8> = [-128, -128, -128, -128, 0]
  var pricer = pricer_of(List.filled(height, row))
  pricer.try_swaps(0, [0])
  expect pricer.gain(0, 4) == height * 128
}

// Tries the first group, and then has each of its seats swap with the last place.
fn expect_gains_from_each_seat(rows: model.Rows) {
  width = rows[0].size
  var pricer = pricer_of(rows), order = List.filled_by(width, place => place)
  pricer.try_swaps(0, List.filled_by(width.ceil_div(block_width), block => Size(block)))
  expect_gains(pricer, rows, order, 0)
  for seat in 0..group_size {
    pricer.swap(seat, width - 1)
    order.swap(seat, width - 1)
    pricer.retry_swaps(seat, [(width - 1) / block_width])
    expect_gains(pricer, rows, order, 0)
  }
}

test "gains are the model's where blocks are priced together" {
  expect_gains_from_each_seat(drawn_rows(7, 100, each(Mix.all)))
}

test "gains are the model's across stretches" {
  expect_gains_from_each_seat(drawn_rows(300, 20, each(Mix.all)))
}

// Each pair of seats has the large weights in turn, and the other columns reach both caps.
test "gains are the model's when differences are as large as they can be" {
  large = each([0, 1], [0, 2], [0, 3], [1, 2], [1, 3], [2, 3])
  row = List.filled_by(6, place => if place == 4 or large.has(place) { i8(-128) } else { i8(0) })
  expect_gains_from_each_seat(List.filled(each(31, 32, 33, 4100), row))
}
