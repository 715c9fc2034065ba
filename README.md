# twooffour
A Stet package that shrinks a table of `i8` weights by keeping the two largest magnitudes in each group of four columns. It first swaps columns to spread the important weights among the groups, and it reports what it discarded. It multiplies straight from the packed form, and your inputs stay in your own column order. Given sample inputs, it prunes a whole classifier and corrects its biases.

Add it with `stet add PATH local/twooffour`, where PATH is this folder.

```stet
import local/twooffour { Packed, Table, prune }

fn main() {
  // A row for each output, and a column for each input.
  table = Table.new(2, 8, [
    9, -8, 7, 1, 0, 2, 0, 3,
    -128, 127, 90, 0, 4, 0, 0, 5,
  ])

  pruning = prune(table)
  Console.print("{pruning.report}")

  // Save the bytes, and load them wherever the classifier runs.
  packed = Packed.from_bytes(pruning.packed.to_bytes())
  Console.print("{packed.multiply([1, 2, 3, 4, 5, 6, 7, 8])}")
}
```
```text
Nonzero weights discarded: 3 of 16
Largest magnitude discarded: 4
Magnitude lost: 7 of 384 (1.8%)
Without the 1 column swap: 98 of 384 (25.5%)
[38, 436]
```
demo/main.stet prunes a small vibration classifier. Build it with `stet build demo/main.stet -o tmp/demo`, and run `tmp/demo`.

| Call | What it does |
|-|-|
| `Table.new(rows, columns, weights)` | Makes a dense table from its weights, row by row. It has `row(n)` and a plain `multiply(input)`. |
| `prune(table)` | Swaps columns until no single swap helps, and returns `packed` and `report`. |
| `prune(table, max_swaps: n)` | Stops after n swaps. With 0, the columns stay where they are. |
| `packed.multiply(input)` | Takes an `i8` for each column, and returns an exact `Int` for each row. |
| `packed.multiply_into(input, edit output)` | The same, into your own list or array, without using the heap. |
| `packed.to_table()` | Gives the pruned table, in your column order. |
| `packed.column_order()` | Lists your columns as they were grouped, four at a time. |
| `packed.size_in_bytes()` | Says how much memory the packed table's contents take. |
| `packed.to_bytes()`, `Packed.from_bytes(bytes)` | Save and load it, in the format below. |
| `report.lost()`, `report.lost_without_swaps()` | Give the total magnitude discarded, and what it would have been in your order. |
| `report.discarded`, `report.lost_by_row`, `report.swaps` | Have every discarded weight in its place, each row's loss, and each swap with its gain. |

A wrong size or count, no samples or inputs, or bytes that aren't a valid packed table or classifier, fail with a `Problem`. The exceptions are a table's `row(n)` and `with_weights(weights)`, which panic if there's no such row or the count of weights is wrong.

## Calibrating a classifier
If your inputs don't average zero, as spectra don't, the discarded weights shift each output. `calibrate` corrects the biases for that, and may use fewer swaps.

```stet
import local/twooffour { Classifier, Table, calibrate }

fn main() {
  dense = Table.new(2, 8, [
    4, 2, 3, 1, 9, 9, 6, 8,
    0, 8, 4, 8, 8, 6, 5, 3,
  ])

  samples: List<List<i8>> = [
    [1, 0, 2, 2, 0, 2, 0, 2],
    [0, 1, 3, 0, 1, 1, 3, 0],
    [3, 2, 2, 3, 2, 0, 1, 3],
  ]

  calibration = calibrate(dense, [0, 0], samples)
  Console.print("{calibration.report}")

  classifier = Classifier.from_bytes(calibration.classifier.to_bytes())
  Console.print("{classifier.scores(samples[0])}, so row {classifier.decide(samples[0])}")
}
```
```text
Nonzero weights discarded: 7 of 16
Largest magnitude discarded: 6
Magnitude lost: 24 of 84 (28.6%)
Without the 1 column swap: 29 of 84 (34.5%)
Swaps used: 1 of 2
Decisions changed: 0 of 3 (1 with plain pruning)
[57, 49], so row 0
```

| Call | What it does |
|-|-|
| `calibrate(dense, biases, samples)` | Returns a `classifier` and a `report`. It takes `max_swaps` as `prune` does. |
| `calibrate(dense, biases, samples, allowance: n)` | Gives up the swaps if that changes at most n more samples, as described below. |
| `Classifier.new(packed, biases)` | Makes a classifier with an `i32` bias for each row. `.packed` and `.biases` give them back. |
| `classifier.scores(input)` | Returns each row's product plus its bias, as an exact `Int`. |
| `classifier.scores_into(input, edit output)` | The same, into your own list or array, without using the heap. |
| `classifier.decide(input)` | Returns the row with the highest score, and the first of those that tie. It doesn't use the heap, and keeps at most 8 KB of scores on the stack. |
| `classifier.compare(dense, biases, inputs)` | Gives the numbers of the `changed` inputs, which the two decide differently, and each row's `largest_errors`. |
| `classifier.to_bytes()`, `Classifier.from_bytes(bytes)` | Save and load it. A saved table loads with zero biases. |
| `report.pruning`, `report.corrections`, `report.comparison` | Have the winner's usual report, what was added to each bias, and its comparison on the samples. |
| `report.plain_swap_count`, `report.plain_changed_count` | Say how many swaps plain pruning makes, and how many samples it changes. |
| `report.without_allowance` | Has the usual winner's `swap_count` and `changed_count` if the swaps were given up, and is otherwise none. |
| `report.refused_changed_count` | Says how many samples would change with no swaps, if your allowance was enough but the swaps stayed. It's otherwise none. |

Say that plain pruning makes s swaps. These are the candidates:
- For each k from 0 to 8, the table pruned with the first k × s / 8 of them, rounded down, and with corrected biases. A row's correction is the mean, over the samples, of its dense product less its pruned one, rounded to the nearest integer with halves away from zero. A bias that wouldn't fit in 32 bits stops at the nearer end of that range, and the report has what was really added. The other rows are corrected as usual, so you can switch a row off with the lowest bias.
- Plain pruning, with your biases as they are.

The one that changes the fewest samples wins. A tie goes to a corrected one, and then to the most swaps. **The winner was chosen on your samples, so its report flatters it.** Run `compare` on inputs that you held back.

### Giving up the swaps
A column order takes room, and may barely help. An `allowance` is a count of samples, zero or more, that you'd trade for it. If the usual winner uses any swaps, and the corrected candidate with none changes at most that many more samples, you get that candidate instead. So 0 gives up the swaps on a tie. It never picks a candidate with only some of the swaps, and it works together with `max_swaps`.

**An allowance counts only your samples, so with few it can look free when it isn't.** With one sample, even 0 nearly always gives up the swaps, since a correction fits that sample exactly. With few, calibrate with and without the allowance, and `compare` both classifiers on inputs that you held back.

The report describes the classifier that you get, and has a seventh line if the swaps were given up. With `allowance: 1`, the example above saves in 44 bytes in place of 47, and its report ends:
```text
Swaps used: 0 of 2
Decisions changed: 1 of 3 (1 with plain pruning)
Without the allowance: 1 of 2 swaps, 0 of 3 changed
```

Whatever the allowance, **the usual winner stays if the candidate with no swaps changes more samples than plain pruning does.** That's common when the inputs average zero. If your allowance was enough, the report then has that candidate's count in `refused_changed_count`, and in a seventh line. With `max_swaps: 1, allowance: 1`, the example's report ends:
```text
Swaps used: 1 of 1
Decisions changed: 0 of 3 (0 with plain pruning)
Allowance not used: no swaps would change 1 of 3, more than plain pruning
```
In every other case, the report has six lines.

## Limits
- Weights and inputs are 8-bit, and outputs are 64-bit, so no table is too wide for an exact answer.
- If the columns don't divide by four, the last group is short. It keeps two weights like any other (or its only one), and its columns can be swapped.
- The search ends where no single swap helps, which needn't be the best of all orders. Pruning `to_table()` again usually loses about 1% more, though an order that loses nothing exists.
- The search has no limit on its time, and a table with few rows may not shrink in memory, where the layout is made for speed. "Size and speed" has the figures for both.

## The saved format
`to_bytes` writes version 2, which has a checksum. `from_bytes` refuses it if any one byte has changed, or if bytes are missing from its end or added there. Wider random damage slips through about once in four billion times. The checksum is against accidents, and doesn't stop a forger.

| Bytes | What they hold |
|-|-|
| 0 to 3 | "2of4", in ASCII |
| 4 | The version, 2 |
| 5 to 12 | The count of rows, big-endian, with every bit inverted |
| 13 to 20 | The count of columns, in the same way |
| 21 | 1 if the columns are reordered, or else 0 |
| If they are | The order: the number of the column in each place, in as few bits as the highest column's number takes |
| For each row | Every group's first survivor, then every group's second, and then their positions |
| The last 4 | The CRC-32 of all the bytes before them, little-endian. It's the one that zlib and PNG use |

- Columns, places and groups count from 0. A group is four consecutive places, and the last may be short. Both counts are at least 1, and an order has each column once.
- The order's numbers follow each other with no gaps. Each begins with its lowest bit, and bytes are filled from their lowest, so 4, 1, 2, 3, 0 is 0x8c, 0x06. The last byte's spare bits are written as zeros, and ignored.
- A survivor is a byte in two's complement. Its position is its place in its group, from 0 to 3, and the first survivor's is lower than the second's.
- A group's positions take four bits, with the first survivor's in the low two. An even group has a byte's low four bits, and the next group has its high four. A row's spare bits are written as zeros, and ignored.
- In a short group, only the second survivor may stand past the last column, and then it has to be 0.

Version 1 still loads, and saving it again writes version 2. It has 1 in byte 4, its counts aren't inverted, and each number in its order is big-endian, in as few whole bytes as the highest takes. **It has no checksum, so most damage to it loads as another table.** Version 2's counts are impossible in version 1, which keeps damage to byte 4 from getting around the checksum. Any other version is refused as unknown.

**A saved classifier** is a version 2 table with two differences. It begins with "2o4c", and between its last row and its checksum it has each row's bias, as four little-endian bytes in two's complement. So it takes four more bytes for each row, and its damage is refused in the same way. `Packed.from_bytes` refuses it with `:is_a_classifier`, and a copy of this package from before classifiers says that it isn't a packed table.

## Size and speed
A group takes 20 bits in place of 32. In memory, a row takes eight bytes for each 16 columns, four for each 32 and four for each 1,024, with each count rounded up, and a table takes up to 60 more. Up to 1,024 columns, the column order takes at most a byte and a half for each, with their number rounded up to a power of two and at least 64. Above that it takes two bytes for each, and more above 65,536. So **a table with only a few rows or columns may not shrink in memory**, and one with up to 24 columns never does. Compare `size_in_bytes()`, and try `max_swaps: 0`, which needs no order.

These are from bench/main.stet, on one core of a shared Xeon with AVX-512. Times vary by up to half between runs. "Dense" is `Table.multiply`, a plain loop that the compiler vectorizes.

| Rows by columns | Packed size | Lost without swaps | Lost with them | `prune` | `multiply` | Against dense |
|-|-|-|-|-|-|-|
| 4 by 32 | 163% | 21.4% | 12.5% | 0.03 ms | 38 ns | the same |
| 16 by 64 | 75% | 23.1% | 16.6% | 0.05 ms | 42 ns | 3.7x faster |
| 64 by 256 | 66% | 21.6% | 17.6% | 0.56 ms | 0.15 µs | 7.5x faster |
| 256 by 1,024 | 63% | 20.9% | 17.9% | 20 ms | 2.1 µs | 6.9x faster |
| 1,024 by 4,096 | 63% | 20.8% | 18.3% | 2.3 s | 80 µs | 3.2x faster |

**Saved, a table with at least 4 rows and from 64 to 2,048 columns is always smaller than the dense one.** A saved table takes 26 bytes, 20 bits for each group of each row, and for each column of a reordered table the bits of the highest column's number. Each row and the order are rounded up to whole bytes. So 4 by 1,024 takes at most 3,866 bytes, and no table takes more than four over what it took in version 1.

bench/fleet.stet prunes, saves and loads 400 tables, and multiplies each by 10,000 inputs. It takes 1.6 to 2.4 s there, and under 1 MB of memory.

bench/classifier.stet times a classifier. At 128 by 1,024, `scores` and `decide` take within 5% of the time of `multiply`, and calibrating on 2,000 samples takes about 0.1 s. A table with only 32 or 64 columns has less work to hide them behind, and can take up to twice as long as `multiply`. Calibrating searches once, and then runs every sample through the dense table twice and through up to ten candidates. An allowance runs no sample again, and prunes the table once more if it gives up the swaps.

Without AVX-512, the four larger tables multiply two to three times as fast as dense ones. That still uses the VNNI dot-product instruction, so expect less on a processor that lacks it. On an x86 processor without AVX2, the shuffles run a byte at a time.

The search's time grows with the rows times the square of the columns. `max_swaps` saves time only if the search reaches it, since finding that no swap helps means trying them all. With a limit of 1, a random table of 16 by 400,000 takes 0.05 s, but one that's already pruned, or has only 1s and -1s, takes a minute. Only `max_swaps: 0` is always quick.

## What's proved, and what's tested
The promises are the claims on `prune`, `calibrate` and the methods of `Packed` and `Classifier`, and the lemmas at the ends of saved.stet and allowance.stet. rules.stet defines their words in plain arithmetic, and proofs/ has the other lemmas.

Proved of tables, for every table and input:
- **Multiplication is exact.** `multiply` and `multiply_into` give plain multiplication by `to_table()`, in your column order, whether the table was pruned here or loaded from bytes. The two calls fail only if a size is wrong, and then leave your output alone. They never panic, and `multiply_into` never allocates.
- **The right weights survive.** `column_order()` has each of your columns once. In `to_table()`, each of its groups has two of your weights unchanged (or its only one), and zeros for the rest. No discarded weight is larger in magnitude than one that its group kept, and a tie goes to the earlier in `column_order()`.
- **Every swap reduces the total magnitude lost,** by exactly the gain that's reported. No swap goes unreported, there are at most `max_swaps`, and the search can't go on forever.
- **`prune`'s report hides nothing.** What's kept and what's discarded add up to your table. Its counts, its losses by row and in all, and the loss without swaps are the real ones.
- **A dense table is right too.** `Table.new` accepts exactly the nonempty shapes that match their weights, and `Table.multiply` is exact.

Proved of classifiers. Here **plain pruning means `prune` with the same `max_swaps`,** and your biases as they are. So with a limit, you may do worse than `prune` does with none. The counts are of the samples that you gave, and promise nothing about other inputs.
- **Scores are exact, and the decision is the first of the highest.** `scores`, `scores_into` and `decide` fail only if a size is wrong, and then leave your output alone. They never panic, and the last two never allocate.
- **A calibrated classifier never changes more of your samples than plain pruning does,** with or without an allowance.
- **Calibrating picks the winner that's described above,** unless an allowance gives up its swaps. The report's corrections, its comparison and its two counts for plain pruning are the real ones.
- **In a corrected candidate, one row's bias never costs another row its correction.** Each row gets the whole of its own, or as much as fits.
- **A calibrated table is what `prune` gives when it's limited to the swaps used,** and so is `report.pruning`. This is only partly proved. The table does keep the right weights after the first of plain pruning's swaps. The rest depends on a limit of n making the first n swaps, which is only tested.
- **An allowance never costs more changed samples than it allows, and never makes the saved classifier larger.** It gives up the swaps exactly when "Giving up the swaps" says so, which isn't every time that the cost is within it. Then you get the corrected candidate with none, and the usual winner's real counts. Otherwise the classifier and its report are `==` to those with no allowance, apart from `refused_changed_count`.
- **If your allowance was enough and the swaps stayed, the report says why.** `refused_changed_count` is then the real count, and more than plain pruning's. In every other case it's none.
- **A comparison lists exactly the changed inputs,** and has each row's largest error.
- `compare` and `calibrate` fail exactly when a shape, a size or a count is wrong, or there are no inputs.

Proved of saving, for both tables and classifiers:
- **What you load is what you saved.** `from_bytes` accepts whatever `to_bytes` writes, and gives a value that's `==` to the saved one, with its column order and any biases, at any size.
- **Damaged bytes never load,** as a table or as a classifier, if one byte of what `to_bytes` wrote has been changed, or bytes are missing from its end or added there. That isn't so of files that were saved in version 1.
- **A saved table is smaller than the dense one,** if it has at least 4 rows and from 64 to 2,048 columns. A saved classifier takes four more bytes for each row.
- **A saved classifier never loads as a bare table.** Whatever loads as a table also loads as a classifier with zero biases.
- **Loading never panics or hangs, whatever the bytes.** Nor do `to_bytes()`, `to_table()` and `column_order()`.

Where the proofs stop:
- That `prune`, `calibrate`, `compare`, the report's totals and `Table.multiply` never panic is only tested. What's proved is that any answer they give is right.
- A search that made no swaps would meet every claim, so the proofs say that a swap is never bad, and not that a good one is found.
- The proofs of saving show that this package's writer and reader agree. They'd still hold if both strayed from the format above, or if the reader misread version 1's header.
- They take the claims of Stet's own libraries as given, such as its CRC-32 and bit writer. The odds for wider damage are those of any 32-bit CRC, and aren't proved.
- Running out of memory isn't covered. Nor is running out of stack, though the package recurses only five calls deep.
- The proofs cover the vector code's source, but trust the compiler to pick instructions that do the same. That's only tested on x86.
- That `multiply_into`, `scores_into` and `decide` never allocate is checked in this package's own native build. To check it in yours, put `claim never allocates` on the function that calls one.
- `must not panic` in your program refuses calls to `multiply`, `multiply_into` and `from_bytes`, since it doesn't use their claims. Put `claim never panics except ["deep recursion"]` on your own function instead.

Only tested, against a slow model or by hand, on generated tables and at the edges of the layout:
- A search with no limit leaves no swap that would help. Its swaps are exactly those of a plain search, and a limit gives the first of them.
- Saved bytes are in the documented format, and those of version 1 load as the same table. Bytes with an impossible size, order or position are refused, even if their checksum is right.
- A printed report shows the right words and numbers. The proofs are about its fields and methods.
- `size_in_bytes()`, which `Problem` a call fails with, and how a problem is worded.

The tests also compare products, survivors, gains, reports, decisions and calibrations with the model, which shares nothing with rules.stet. test/large.sh checks products, survivors and gains in optimized builds, with and without AVX-512, on tables of up to 4.6 million weights, and one gain in a table of 17 million rows. On smaller tables, it checks that those builds leave no useful swap. It also checks their scores, decisions and saved classifiers, and that calibrating 128 by 1,024 on 2,000 samples takes under a second, with and without an allowance.
