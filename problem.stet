// The reasons for which the package refuses a call.

pub type Problem =
  | empty_table
  | wrong_weight_count(rows: Int, columns: Int, given: Int)
  | wrong_bias_count(needed: Int, given: Int)
  | wrong_input_size(needed: Int, given: Int)
  | wrong_output_size(needed: Int, given: Int)
  | no_inputs
  | different_shapes(rows: Int, columns: Int, dense_rows: Int, dense_columns: Int)
  | not_a_packed_table
  | is_a_classifier
  | unknown_version(u8)
  | damaged(Damage)

pub table Damage | description: Str {
  wrong_size     | "its size doesn't match its header"
  bad_order      | "its column order is invalid"
  bad_position   | "a weight has an impossible position"
  bad_checksum   | "its checksum doesn't match"
}

pub Problem is Shown {
  fn text(self) -> Text {
    match self {
      :empty_table => "a table needs at least one row and one column"
      :wrong_weight_count(rows, columns, given) =>
        "{given} weights don't make a table of {rows} by {columns}"
      :wrong_bias_count(needed, given) => "the count of biases is {given}, and has to be {needed}"
      :wrong_input_size(needed, given) => "the input's size is {given}, and has to be {needed}"
      :wrong_output_size(needed, given) => "the output's size is {given}, and has to be {needed}"
      :no_inputs => "there has to be at least one sample or input"
      :different_shapes(rows, columns, dense_rows, dense_columns) => "the classifier is {rows} by {columns}, but the dense table is {dense_rows} by {dense_columns}"
      :not_a_packed_table => "these bytes aren't a packed table"
      :is_a_classifier => "these bytes are a classifier, and a bare table would lose its biases"
      :unknown_version(version) => "the packed table has the unknown format version {version}"
      :damaged(damage) => "the packed table is damaged: {damage.description}"
    }
  }
}
