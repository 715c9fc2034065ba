// The order in which a packed table holds the caller's columns.
import ./network { Network, is_order }

// Fetching inputs one at a time can take longer than multiplying them, so an order is kept as a
// network if it fits one. A wider one lists the column that stands in each place.
pub type Order = unchanged(size: Size) | narrow(Network) | medium(List<u16>) | wide(List<Int>)

// The column that stands in each place.
pub spec fn Order.listed(self) -> [Int] {
  match self {
    :unchanged(size) => range_list(0, size)
    :narrow(routes) => range_list(0, routes.size).map(place => routes.source(place))
    :medium(columns) => columns.map(column => Int(column))
    :wide(columns) => columns
  }
}

// Every column stands in one place. A network leaves the padding after them where it is. A list is
// only for more than one run, since multiplying a single run doesn't look for one.
pub spec fn Order.is_valid(self) -> Bool {
  is_order(@listed()) and match self {
    :unchanged(_) => true
    :narrow(routes) => routes.keeps_padding()
    :medium(_) | :wide(_) => @listed().size > network.max_size
  }
}

// Whether it has the form that `Order.of` gives, which is the same for all orders that list the
// same.
pub spec fn Order.is_canonical(self) -> Bool {
  self is :unchanged(_) or Order.of(@listed()) == self
}

// Returns none unless every column stands in exactly one place.
pub fn Order.of(columns: [Int]) -> Order? {
  claim never panics except ["deep recursion"]
  claim terminates
  claim (result is not none) == is_order(columns)
  claim if result is some(order) { order.is_valid() and order.listed() == columns }
  claim if result is some(order) { order.columns() == columns }
  claim if columns == range_list(0, columns.size) { result == :unchanged(columns.size) }

  var is_placed = List.filled(columns.size, false), has_moved = false
  for place, column in columns {
    invariant every at in 0..place {
      0 <= columns[at] < columns.size and (has_moved or columns[at] == at)
    }

    invariant if columns == range_list(0, columns.size) { not has_moved }
    invariant columns[..place].all_distinct(each => each)

    if not (0 <= column < columns.size) or is_placed[column] { return none }
    is_placed[column] = true
    has_moved = has_moved or column != place
  }

  if not has_moved { return :unchanged(columns.size) }
  if columns.size <= network.max_size { return :narrow(Network.of(columns)) }
  if columns.size <= 1 << 16 { return :medium(columns.map(column => u16(column))) }
  :wide(copy columns)
}

pub fn Order.columns(self) -> List<Int> {
  proved require @is_valid()
  claim never panics
  claim result == @listed()

  match self {
    :unchanged(size) => List.filled_by(size, place => place)
    :narrow(routes) => routes.sources()
    :medium(columns) => columns.map(column => Int(column))
    :wide(columns) => copy columns
  }
}

// The order that puts each place's value back in its column.
pub fn Order.inverse(self) -> Order {
  proved require @is_valid()
  claim never panics except ["deep recursion"]
  claim terminates
  claim result.is_valid(), result.listed().size == @listed().size
  claim every place, column in @listed() { result.listed()[column] == place }

  columns = @columns()
  var places = List.filled(columns.size, 0)
  for place, column in columns {
    invariant places.size == columns.size, every at in 0..place { places[columns[at]] == at }

    places[column] = place
  }

  proof pigeonhole_in_range(columns, column => column, 0, columns.size)
  Order.of(places) else panic("every place has one column")
}

pub fn Order.size_in_bytes(self) -> Size {
  match self {
    :unchanged(_) => 0
    :narrow(routes) => routes.size_in_bytes()
    :medium(columns) => 2 * columns.size
    :wide(columns) => 8 * columns.size
  }
}

// Fills `out` with the values of the columns in the places from `start` on. A narrow order is
// gathered whole.
pub fn Order.gather(self, values: [i8], start: Size, edit out: [i8]) {
  proved require @is_valid(), values.size == @listed().size, start + out.size <= values.size
  proved require self is not :narrow(_) or out.size == values.size
  claim never panics
  claim every k in 0..out.size { out[k] == values[@listed()[start + k]] }

  end = start + out.size
  match self {
    :unchanged(_) => out.copy_from(values[start..end])
    :narrow(routes) => routes.gather(values, edit out)
    :medium(columns) => for k, column in columns[start..end] { out[k] = values[column] }
    :wide(columns) => for k, column in columns[start..end] { out[k] = values[column] }
  }
}
