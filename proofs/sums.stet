// Facts about sums and products that several modules use.
import ../network { is_order }

// Taking the columns in another order doesn't change a sum over them.
pub proof fn sum_in_order(order: [Int], term: fn(Int) -> Int) {
  require is_order(order)
  claim order.sum(term) == range_list(0, order.size).sum(term)

  pigeonhole_in_range(order, column => column, 0, order.size)
  prove every column in 0..order.size { range_list(0, order.size).count_of(column) == 1 }
  prove is_permutation(order, range_list(0, order.size))
}

// Adds one group to a sum over the places, where those beyond the size count for nothing.
pub proof fn four_more(at: Int, size: Int, term: fn(Int) -> Int) {
  require at >= 0, size >= 0, every place in at..at + 4 { place < size or term(place) == 0 }
  claim range_list(0, min(at + 4, size)).sum(term)
    == range_list(0, min(at, size)).sum(term)
      + term(at)
      + term(at + 1)
      + term(at + 2)
      + term(at + 3)

  prove every end in at..at + 4 {
    range_list(0, min(end + 1, size)).sum(term)
      == range_list(0, min(end, size)).sum(term) + term(end)
  }
}
