import ./model

fn survivors_of(row: [i8]) -> List<i8> {
  var pairs = RowPairs.zeros(row.size / 4), kept = List.filled(row.size, i8(0))
  pairs.choose_from(row)
  pairs.spread_into(edit kept)
  kept
}

test survivors_of {
  [1, -9, 3, 7]         => [0, -9, 0, 7]
  [9, 8, 1, 2]          => [9, 8, 0, 0]
  [1, 2, -8, 9]         => [0, 0, -8, 9]
  [5, -5, 5, -5]        => [5, -5, 0, 0]
  [127, 127, 127, -128] => [127, 0, 0, -128]
}

test "every ordering of a group, with ties and signs, agrees with the model" {
  values: List<i8> = [-128, -127, -1, 0, 1, 127]
  var row = List<i8>(), expected = List<i8>()
  for code in 0..values.size.pow(4) {
    group = List.filled_by(4, digit => values[code / values.size.pow(digit) % values.size])
    row.extend(group)
    expected.extend(model.prune_group(group))
  }

  expect survivors_of(row) == expected
}
