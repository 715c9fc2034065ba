// The order in which a packed table holds the caller's columns.

// For each place, the column that stands there. Each takes as few bytes as the table's width
// allows, because in a table with few rows the order costs about as much as the pruning saves.
pub type Order = unchanged(size: Size) | narrow(List<u8>) | medium(List<u16>) | wide(List<Int>)

// Returns none unless every column stands in exactly one place.
pub fn Order.of(columns: [Int]) -> Order? {
  var is_placed = List.filled(columns.size, false), has_moved = false
  for place, column in columns {
    if not (0 <= column < columns.size) or is_placed[column] { return none }
    is_placed[column] = true
    has_moved = has_moved or column != place
  }

  if not has_moved { return :unchanged(columns.size) }
  if columns.size <= 1 << 8 { return :narrow(columns.map(column => u8(column))) }
  if columns.size <= 1 << 16 { return :medium(columns.map(column => u16(column))) }
  :wide(copy columns)
}

pub fn Order.columns(self) -> List<Int> {
  match self {
    :unchanged(size) => List.filled_by(size, place => place)
    :narrow(columns) => columns.map(column => Int(column))
    :medium(columns) => columns.map(column => Int(column))
    :wide(columns) => copy columns
  }
}

pub fn Order.size_in_bytes(self) -> Size {
  match self {
    :unchanged(_) => 0
    :narrow(columns) => columns.size
    :medium(columns) => 2 * columns.size
    :wide(columns) => 8 * columns.size
  }
}

// Fills `out` with the converted values of the places from `start` on.
pub fn Order.gather<T: Plain>(
  self,
  values: [i8],
  start: Size,
  edit out: [T],
  convert: fn(i8) -> T,
) {
  end = start + out.size
  match self {
    :unchanged(_) => for k, value in values[start..end] { out[k] = convert(value) }
    :narrow(columns) => for k, column in columns[start..end] { out[k] = convert(values[column]) }
    :medium(columns) => for k, column in columns[start..end] { out[k] = convert(values[column]) }
    :wide(columns) => for k, column in columns[start..end] { out[k] = convert(values[column]) }
  }
}
