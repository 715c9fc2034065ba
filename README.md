# twooffour
This Stet package makes a table of 8-bit weights smaller, for programs such as the vibration classifiers in wind turbines. It keeps the two largest magnitudes in each group of four columns, so a group takes 20 bits in place of 32. It first swaps columns to spread the important weights among the groups, and it reports what it discarded. You then multiply straight from the packed form, with your inputs in your own column order.

## Prune a table
Make a program and add the package to it, where PATH is this folder:
```sh
stet new pruner tool empty
cd pruner
stet add PATH local/twooffour
```
Put this in src/main.stet:
```stet
import local/twooffour { Packed, Table, prune }

fn main() {
  // A row for each output, and a column for each input.
  table = Table.new(2, 8, [
    9, -8, 7, 1, 0, 2, 0, 3,
    -128, 127, 90, 0, 4, 0, 0, 5,
  ])

  pruning = prune(table)
  Console.print("{pruning.report}")

  // Save the bytes, and load them wherever the classifier runs.
  packed = Packed.from_bytes(pruning.packed.to_bytes())
  Console.print("{packed.multiply([1, 2, 3, 4, 5, 6, 7, 8])}")
}
```
Then `stet run` prints the report and the two outputs:
```text
Nonzero weights discarded: 3 of 16
Largest magnitude discarded: 4
Magnitude lost: 7 of 384 (1.8%)
Without the 1 column swap: 98 of 384 (25.5%)
[38, 436]
```
demo/main.stet prunes a small vibration classifier. To try it, run `stet run demo/main.stet` in this folder.

## Prune a classifier
A classifier is a table with a bias for each row, and it decides on the row with the highest score. `calibrate(dense, biases, samples)` prunes one, and corrects its biases for what was discarded. It tries plain pruning and several corrected candidates, and picks the one that changes the fewest of your samples' decisions, which is the *usual winner*. An optional `allowance` says how many more changed samples you'd accept to do without the swaps, which take room.

## Where to read more
- [The calls](docs/calls.md) lists every call, and says when one is refused.
- [Calibrating a classifier](docs/calibrating.md) has an example, and the rules for the winner and the allowance.
- [The saved format](docs/format.md) describes the bytes, for other programs to read.
- [Size and speed](docs/speed.md) has the sizes and the timings.

## Limits
- Weights and inputs are 8-bit, and outputs are 64-bit, so no table is too wide for an exact answer.
- If the columns don't divide by four, the last group is short. It keeps two weights like any other (or its only one), and its columns can be swapped.
- The search ends where no single swap helps, which needn't be the best of all orders. Its time grows with the square of the columns, and only `max_swaps: 0` is always quick.
- A table with only a few rows or columns may not shrink in memory.
- Above 1,024 columns, a reordered table with few rows can multiply more slowly than the dense one.
- A wrong size or bad bytes fail with a `Problem`. But a `max_swaps` or an `allowance` that's negative or above 2^56 panics at your own line. For no limit on swaps, leave `max_swaps` out.
- Every version 2 file has the same CRC-32 as a whole, so an updater has to compare files in some other way. Version 2 is what `to_bytes` writes.
- A calibrated classifier was chosen on your samples, so its report flatters it. Check it with `compare`, on inputs that you held back.
- A row that you switch off with the lowest bias still takes a positive correction, so its bias may end up above the lowest.

## What's proved
The compiler proves these for every table and input. They're the claims on `prune`, `calibrate` and the methods of `Table`, `Packed` and `Classifier`, and the lemmas at the ends of saved.stet and allowance.stet. rules.stet defines their words in plain arithmetic.

### Tables
- **Multiplication is exact.** `multiply` and `multiply_into` give plain multiplication by `to_table()`, in your column order, whether the table was pruned here or loaded. They fail only if a size is wrong, and then leave your output alone. They never panic, and `multiply_into` never allocates.
- **The right weights survive.** `column_order()` has each of your columns once. Each of its groups keeps two of your weights unchanged (or its only one), and the rest become zero. No discarded weight is larger in magnitude than one that its group kept, and a tie goes to the earlier in that order.
- **Every swap reduces the total magnitude lost,** by exactly the gain that's reported. No swap goes unreported, there are at most `max_swaps`, and the search can't go on forever.
- **The report hides nothing.** What's kept and what's discarded add up to your table, and the report's counts and losses are the real ones.
- **A dense table is right too.** `Table.new` accepts exactly the nonempty shapes that match their weights, and `Table.multiply` is exact.

### Classifiers
*Plain pruning* means `prune` with the same `max_swaps`, and your biases as they are. So with a limit, you may do worse than `prune` does with none. The counts are of your samples, and promise nothing about other inputs.
- **Scores are exact, and the decision is the first of the highest.** `scores`, `scores_into` and `decide` fail only if a size is wrong, and then leave your output alone. They never panic, and the last two never allocate.
- **Calibrating never changes more of your samples than plain pruning does,** with or without an allowance.
- **It picks [the documented winner](docs/calibrating.md#which-candidate-wins),** unless an allowance gives up the swaps. The report's corrections, comparison and counts for plain pruning are the real ones.
- **One row's bias never costs another row its correction.** In a corrected candidate, each row gets the whole of its own, or as much as fits.
- **A calibrated table keeps the right weights after the first of plain pruning's swaps.** It and its report are what `prune` gives with any limit that makes those swaps. That a limit of n does make the first n is only tested.
- **An allowance never costs more changed samples than it allows, and never makes the saved classifier larger.** It gives up the swaps exactly when [its rule](docs/calibrating.md#giving-up-the-swaps) says so, which isn't every time that the cost is within it. You then get the corrected candidate with no swaps, and the usual winner's real counts.
- **If your allowance was enough and the swaps stayed, the report says why,** with the real count in `refused_changed_count`. Apart from that field, an allowance that doesn't give up the swaps changes nothing.
- **A comparison lists exactly the changed inputs,** and has each row's largest error.
- **`compare` and `calibrate` fail only for a wrong shape, size or count, or for having no inputs,** and always fail for those.

### Saving
- **What you load is what you saved,** with its column order and any biases, at any size.
- **Damaged bytes never load,** if one byte of what `to_bytes` wrote has changed, or bytes are missing from its end or added there. That isn't so of files that were saved in version 1.
- **A saved table is smaller than the dense one,** if it has at least 4 rows and from 64 to 2,048 columns. A saved classifier takes four more bytes for each row.
- **A saved classifier never loads as a bare table.** Whatever loads as a table also loads as a classifier with zero biases.
- **Loading never panics or hangs, whatever the bytes.** Nor do `to_bytes()`, `to_table()` and `column_order()`.

## What's only tested
- A search with no limit leaves no swap that would help, its swaps are those of a plain search, and a limit of n gives the first n. The proofs only say that no swap is bad, so a search that made none would meet them.
- `prune`, `calibrate`, `compare`, the report's totals and `Table.multiply` never panic. What's proved is that any answer they give is right.
- Saved bytes are in the documented format, and those of version 1 load as the same table. Bytes with an impossible size, order or position are refused, even with the right checksum. The proofs only show that this package's writer and reader agree.
- A printed report has the right words and numbers, `size_in_bytes()` is right, and a call fails with the right `Problem`, rightly worded.
- The compiler picks vector instructions that do what the proved source says. That's only tested on x86.

`stet test` compares the package with a slow model that shares no code with it or with rules.stet. With `--scripts`, it also runs test/large.sh, which checks optimized builds with and without AVX-512. It checks products, survivors, gains, scores, decisions and saving on tables of up to 4.6 million weights, and one gain in a table of 17 million rows. It also checks that no useful swap is left in smaller tables, and that calibrating 128 by 1,024 on 2,000 samples takes under a second.

## Where the proofs stop
- They take the claims of Stet's own libraries as given, such as its CRC-32. The odds of catching wider damage are those of any 32-bit CRC, and aren't proved.
- They don't cover running out of memory or stack, though the package recurses only five calls deep.
- "Never allocates" is checked in this package's own native build. To check it in yours, put `claim never allocates` on the function that makes the call.
- `must not panic` in your program refuses calls to `multiply`, `multiply_into` and `from_bytes`, since it doesn't use their claims. Put `claim never panics except ["deep recursion"]` on your own function instead.
