import ./model
import ./samples { Sample, drawn_rows, table_of }

test "packing keeps what the model keeps" (sample: Sample) {
  rows = sample.rows()
  expect pack(table_of(rows)).to_table() == table_of(model.prune(rows))
}

test "packing works on each side of a band, a group, a slice and a tile" {
  rows = drawn_rows(each(1, 15, 16, 17, 33), each(1, 2, 3, 4, 5, 16, 17, 32, 33, 49), :uniform)
  expect pack(table_of(rows)).to_table() == table_of(model.prune(rows))
}

fn packed_size(rows: Size, columns: Size) -> Int {
  pack(table_of(drawn_rows(rows, columns, :uniform))).size_in_bytes()
}

// A group takes 20 bits. A short band only adds the slack for one load: 52 bytes for three rows.
test packed_size {
  16, 32 => 320
  64, 64 => 2560
  3, 256 => 532
}
