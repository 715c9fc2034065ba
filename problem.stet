// The reasons for which the package refuses a call.

pub type Problem =
  | empty_table
  | wrong_weight_count(rows: Int, columns: Int, given: Int)
  | wrong_input_size(needed: Int, given: Int)
  | wrong_output_size(needed: Int, given: Int)

pub Problem is Shown {
  fn text(self) -> Text {
    match self {
      :empty_table => "a table needs at least one row and one column"
      :wrong_weight_count(rows, columns, given) =>
        "{given} weights don't make a table of {rows} by {columns}"
      :wrong_input_size(needed, given) => "the input's size is {given}, and has to be {needed}"
      :wrong_output_size(needed, given) => "the output's size is {given}, and has to be {needed}"
    }
  }
}
