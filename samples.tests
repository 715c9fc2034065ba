// Random tables, orders and inputs for the tests.
import random
import ./model { Rows }
import ./table { Table }

// The kinds of numbers to draw. Most are chosen to cause ties, or to reach the ends of an i8.
pub type Mix = uniform | tiny | extreme | sparse

pub fn numbers(edit rng: random.Rng, mix: Mix, count: Size) -> List<i8> {
  extremes: List<i8> = [-128, -128, -127, 127, 0]
  List.filled_by(count, _ => match mix {
    :uniform => i8(rng.below(256) - 128)
    :tiny => i8(rng.below(5) - 2)
    :extreme => extremes[rng.below(extremes.size)]
    :sparse => if rng.below(3) == 0 { i8(rng.below(256) - 128) } else { 0 }
  })
}

// A generated table. The ranges are small to keep the model quick, and other tests go beyond them.
pub data Sample { height: Height, width: Width, mix: Mix, seed: u32 }
pub type Height = Int where 1 <= it <= 36
pub type Width = Int where 1 <= it <= 70

pub fn Sample.rows(self) -> Rows { drawn_rows(@height, @width, @mix, @seed) }

pub fn Sample.input(self) -> List<i8> { drawn_input(@width, @mix, @seed) }

// From one to eight inputs.
pub fn Sample.inputs(self) -> Rows { drawn_rows(1 + @seed % 8, @width, @mix, ~@seed) }

pub fn Sample.biases(self) -> List<i32> { drawn_biases(@height, @mix, @seed) }

pub fn drawn_rows(height: Size, width: Size, mix: Mix, seed: u32 = 0) -> Rows {
  var rng = random.new(seed)
  List.filled_by(height, _ => numbers(edit rng, mix, width))
}

pub fn drawn_input(width: Size, mix: Mix, seed: u32 = 0) -> List<i8> {
  var rng = random.new(~seed)
  numbers(edit rng, mix, width)
}

// Tiny biases leave ties, and extreme ones leave little or no room for a correction.
pub fn drawn_biases(height: Size, mix: Mix, seed: u32 = 0) -> List<i32> {
  var rng = random.new(seed ^ 1)
  end = if seed % 2 == 0 { i32.max_value() } else { i32.min_value() }
  List.filled_by(height, _ => match mix {
    :uniform => i32(rng.below(20_001) - 10_000)
    :tiny => i32(rng.below(3) - 1)
    :extreme => i32(Int(end) - Int(end).sign() * rng.below(100_000))
    :sparse => 0
  })
}

pub fn shuffled(size: Size, seed: u32) -> List<Int> {
  var columns = List.filled_by(size, place => place), rng = random.new(seed)
  rng.shuffle(edit columns)
  columns
}

// Each check is made both with the columns left alone and with them shuffled.
pub fn orders_to_try(size: Size) -> List<List<Int>> {
  [List.filled_by(size, place => place), shuffled(size, u32(size))]
}

pub fn table_of(rows: Rows) -> Table {
  Table.new(rows.size, rows[0].size, rows.flat_map(row => copy row))
}
