# The calls
## Tables
| Call | What it does |
|-|-|
| `Table.new(rows, columns, weights)` | Makes a dense table from its weights, row by row. It has `row(n)` and a plain `multiply(input)`. |
| `prune(table)` | Swaps columns until no single swap helps, and returns `packed` and `report`. |
| `prune(table, max_swaps: n)` | Stops after n swaps. With 0, the columns stay where they are. |
| `packed.multiply(input)` | Takes an `i8` for each column, and returns an exact `Int` for each row. |
| `packed.multiply_into(input, edit output)` | Does the same into your own list or array, without using the heap. |
| `packed.to_table()` | Gives the pruned table, in your column order. |
| `packed.column_order()` | Lists your columns as they were grouped, four at a time. |
| `packed.size_in_bytes()` | Says how much memory the packed table's contents take. |
| `packed.to_bytes()`, `Packed.from_bytes(bytes)` | Save and load it, in [the saved format](format.md). |
| `report.lost()`, `report.lost_without_swaps()` | Give the total magnitude discarded, and what it would have been in your order. |
| `report.discarded`, `report.lost_by_row`, `report.swaps` | Have every discarded weight in its place, each row's loss, and each swap with its gain. |

## Classifiers
| Call | What it does |
|-|-|
| `calibrate(dense, biases, samples)` | Returns a `classifier` and a `report`. It takes `max_swaps` as `prune` does. |
| `calibrate(dense, biases, samples, allowance: n)` | Gives up the swaps if that changes at most n more samples, as [Calibrating a classifier](calibrating.md#giving-up-the-swaps) describes. |
| `Classifier.new(packed, biases)` | Makes a classifier with an `i32` bias for each row. `.packed` and `.biases` give them back. |
| `classifier.scores(input)` | Returns each row's product plus its bias, as an exact `Int`. |
| `classifier.scores_into(input, edit output)` | Does the same into your own list or array, without using the heap. |
| `classifier.decide(input)` | Returns the row with the highest score, and the first of those that tie. It doesn't use the heap, and keeps at most 8 KB of scores on the stack. |
| `classifier.compare(dense, biases, inputs)` | Gives the numbers of the `changed` inputs, which the two decide differently, and each row's `largest_errors`. |
| `classifier.to_bytes()`, `Classifier.from_bytes(bytes)` | Save and load it. A saved table loads with zero biases. |
| `report.pruning`, `report.corrections`, `report.comparison` | Have the winner's usual report, what was added to each bias, and its comparison on the samples. |
| `report.plain_swap_count`, `report.plain_changed_count` | Say how many swaps plain pruning makes, and how many samples it changes. |
| `report.without_allowance` | Has the usual winner's `swap_count` and `changed_count` if the swaps were given up, and is otherwise none. |
| `report.refused_changed_count` | Says how many samples would change with no swaps, if your allowance was enough but the swaps stayed. It's otherwise none. |

Save the classifier, and not `classifier.packed`, which would load back with zero biases.

## When a call is refused
A call fails with a `Problem` if a table's shape, an input's or output's size or the count of weights or biases is wrong, if there are no samples or inputs, or if bytes aren't a valid packed table or classifier. These mistakes panic instead:
- A `max_swaps` or an `allowance` is negative or above 2^56. Both are a `Size`, so the panic is at your own line, and `catch` doesn't stop it.
- A table's `row(n)` is asked for a row that it doesn't have.
- A table's `with_weights(weights)` is given the wrong count of weights.
