// The order in which a packed table holds the caller's columns.

// For each place, the column that stands there. Each takes as few bytes as the table's width
// allows, because in a table with few rows the order costs about as much as the pruning saves.
pub type Order = unchanged(size: Size) | narrow(List<u8>) | medium(List<u16>) | wide(List<Int>)

// Returns none unless every column stands in exactly one place.
pub fn Order.of(columns: [Int]) -> Order? {
  claim if result is some(order) { order.columns() == columns }

  var is_placed = List.filled(columns.size, false), has_moved = false
  for place, column in columns {
    if not (0 <= column < columns.size) or is_placed[column] { return none }
    is_placed[column] = true
    has_moved = has_moved or column != place
  }

  if not has_moved { return :unchanged(columns.size) }
  if columns.size <= 1 << 8 { return :narrow(columns.map(column => u8(column))) }
  if columns.size <= 1 << 16 { return :medium(columns.map(column => u16(column))) }
  :wide(copy columns)
}

pub fn Order.columns(self) -> List<Int> {
  match self {
    :unchanged(size) => List.filled_by(size, place => place)
    :narrow(columns) => columns.map(column => Int(column))
    :medium(columns) => columns.map(column => Int(column))
    :wide(columns) => copy columns
  }
}

pub fn Order.size_in_bytes(self) -> Size {
  match self {
    :unchanged(_) => 0
    :narrow(columns) => columns.size
    :medium(columns) => 2 * columns.size
    :wide(columns) => 8 * columns.size
  }
}

// Fills `out` with the values of the columns in the places from `start` on.
pub fn Order.gather(self, values: [i8], start: Size, edit out: [i8]) {
  end = start + out.size
  match self {
    :unchanged(_) => out.copy_from(values[start..end])
    :narrow(columns) => shuffle(values, columns[start..end], edit out)
    :medium(columns) => for k, column in columns[start..end] { out[k] = values[column] }
    :wide(columns) => for k, column in columns[start..end] { out[k] = values[column] }
  }
}

// The most bytes that a shuffle can choose among.
const window_size = 64

// Fetching a small table's inputs one at a time can take as long as multiplying them. So this
// shuffles each window of the values into a whole vector of places. A last window, or a last
// vector, that would run past the end is moved back to overlap the one before it.
simd fn shuffle(values: [i8], columns: [u8], edit out: [i8]) {
  require values.size <= 1 << 8, columns.size == out.size

  if min(values.size, out.size) < window_size {
    for k, column in columns { out[k] = values[column] }
    return
  }

  for next_place in 0..out.size by window_size {
    place = min(next_place, out.size - window_size)
    var found = [u8(0); window_size]
    for next_column in 0..values.size by window_size {
      first = min(next_column, values.size - window_size)
      var window = [u8(0); window_size]
      for k in 0..window_size { window[k] = u8.wrap(values[first + k]) }
      for k in 0..window_size {
        // A column before the window wraps to an offset beyond it.
        offset = columns[place + k] -% u8(first)
        value = window[Int(offset & (window_size - 1))]
        found[k] = if offset < window_size { value } else { found[k] }
      }
    }

    for k in 0..window_size { out[place + k] = i8.wrap(found[k]) }
  }
}
