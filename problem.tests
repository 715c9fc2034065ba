fn message(problem: Problem) -> Text { "{problem}" }

test message {
  :empty_table                  => "a table needs at least one row and one column"
  :wrong_weight_count(2, 4, 7)  => "7 weights don't make a table of 2 by 4"
  :wrong_bias_count(2, 3)       => "the count of biases is 3, and has to be 2"
  :wrong_input_size(4, 3)       => "the input's size is 3, and has to be 4"
  :wrong_output_size(2, 5)      => "the output's size is 5, and has to be 2"
  :no_inputs                    => "there has to be at least one sample or input"
  :different_shapes(2, 4, 3, 8) => "the classifier is 2 by 4, but the dense table is 3 by 8"
  :not_a_packed_table           => "these bytes aren't a packed table"
  :is_a_classifier              => "these bytes are a classifier, and a bare table would lose its biases"
  :unknown_version(9)           => "the packed table has the unknown format version 9"
  :damaged(:bad_order)          => "the packed table is damaged: its column order is invalid"
  :damaged(:bad_checksum)       => "the packed table is damaged: its checksum doesn't match"
}
