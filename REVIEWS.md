# Reviews

## 2027-01-09, at 6c499ea
**No bug found.** The first point under "For the owner to decide" matters most.

### What was tried
A separate program imported the package. Its answers were compared with a new model in Python and C, which follows README.md and NOTES.md. The first two sets ran in builds with AVX-512, without it, and for development.
- 24,000 prunings and calibrations, of up to 4,100 rows or 2,049 columns. They had many ties, repeated rows and columns, -128, short groups, biases at the ends of 32 bits, and limits and allowances from 0 to 2^56. Swaps, reports, scores, decisions, sizes and saved bytes all agreed.
- 40,000 saved tables and classifiers, in both versions, with up to 65,537 columns. Most were changed, cut short, doubled or given false counts, many with the checksum mended. Just those that the format allows were loaded, and nothing panicked.
- The swaps of random tables of 2^21, 2^21 + 1 and 2^22 + 3 rows, against a plain search.
- Tables that were built to lose nothing, and then shuffled. They lost from 0 to 1.3%, as "Limits" warns.
- The search's time on ramps, peaks, smooth rows and ties, up to 1,024 by 4,096 and 4 by 65,537. None took over four times as long as a random table did.
- Calibrating with no allowance, 0 and 2^56, on up to 3 million rows, 2 million columns or 500,000 samples. The allowance made little difference to the time.
- The ticket's seven cases, README.md's examples, wrong sizes, and a release of a caller that claims `never allocates` and `never panics`.

### For the owner to decide
README.md or NOTES.md gives each of these, so they aren't counted as bugs.
1. **An allowance is often refused where the ticket's words grant it,** and the report doesn't say why. This is the open question in NOTES.md.
   - Take the ticket's rows 4, 2, 3, 1, 9, 9, 6, 8 and 0, 8, 4, 8, 8, 6, 5, 3, zero biases, the samples [1, 0, 0, 2, 2, 0, 1, 2] and [1, 3, 2, 3, 1, 3, 2, 0], and an allowance of 1. The usual winner changes no sample, and the candidate with no swaps changes one. The ticket gives that candidate, in 44 bytes. The package keeps both swaps, in 47, since plain pruning changes no sample either.
   - It isn't rare. With random tables of 4 by 64 and 500 samples that average 40, an allowance of 5 was enough for 23 of 100 tables, and was refused for 3 of those. An allowance of all 500 left the swaps in 21 of 100, and **in 100 of 100 when the samples averaged zero.**
   - `max_swaps: 0` does get a classifier with no swaps, but takes a second calibration.
2. **With very few samples, an allowance can cost far more than the report shows.** A correction fits one sample exactly, so even 0 gives up the swaps. One table of 4 by 64, with weights of ±100 and ±1 striped as in the ticket's case 5, reported "0 of 1" changed either way. Of 1,000 inputs, it changed 3 with the swaps and 245 without.
3. **Version 1 loads most damage as another table.** Of the 1,968 one-bit changes to a table of 4 by 64, 1,124 loaded.
4. **Saving `classifier.packed` in place of the classifier loses the biases with no warning,** since `Classifier.from_bytes` takes a bare table. The first sample of the ticket's case 1 then scores [28, 28], and not [53, 49].
5. **`max_swaps` doesn't bound the time.** A table of 16 by 400,000 that's all 1s took 86 s with a limit of 1.
6. **A small table grows in memory.** README.md's 2 by 8 classifier has 16 weights, and its `size_in_bytes()` is 152, or 88 with no swaps.

Also seen: a report prints "Without the 1,017 column swaps", but none of its other numbers has a comma.

## 2027-01-09, second review, at 6874a1a
**No bug found.** It looked where the first didn't, and that review's six points still stand.

### What was tried
- **Other builds.** A separate caller pruned, multiplied, calibrated and saved 3,036 tables, of up to 8,200 rows or 300,001 columns, and checked each product against a plain loop. Its swaps, reports and bytes were the same in a release, with `--min`, with `--no-avx512`, with AVX2 hidden from it, in Wasm, in JavaScript and under valgrind, which found no bad access. It also builds for ARM and RISC-V, but nothing here could run those.
- **Files from the real older packages.** Four earlier commits each saved the same 728 tables, two in version 1 and two in version 2. All four made today's column orders and products. The files of each version loaded as today's tables.
- **False counts on 32-bit and JavaScript targets.** 20,000 files, most of them with changed counts or bytes and any checksum mended, gave the same answers there as natively, and nothing panicked.
- One classifier that 200 tasks used at once, 16 calibrations at once, a stack of 64 KB, and a classifier that was loaded into a `const` at build time.
- `stet prove deps` in a caller's project, which passes without proofs/found/.
- Tables that were bred to take many swaps. The worst took 156 for 64 columns, about four times as many as a random one.
- Peak memory on tall and wide tables, up to 2,200,000 by 64, where calibrating took 684 MB and 12 s. `scores` and `decide` kept close to `multiply` on 16 shapes.

### For the owner to decide
An owner could fairly have wanted each of these, so they aren't counted as bugs.
1. **Switching off one row with the lowest bias can switch off every row's correction,** and the report doesn't say so. A candidate is passed over if any bias wouldn't fit, as the ticket for classifiers asked, even in a row that can never win.
   - Take the rows 5, 5, 4, 4 and 7, 7, 0, 0 and -1, -1, -1, -1, the biases 0, 1 and -2,147,483,648, and the samples [1, 1, 1, 1], [2, 2, 1, 1], [4, 4, 1, 1] and [1, 1, 2, 2]. The corrections are zeros, and two samples change. With -2,000,000,000 as the last bias, they're 10, 0 and -3, and one changes.
   - Of 100 random tables of 8 by 64 with such a row, 20 got no correction. Those changed 248 of their 500 samples on average, against 131 with the milder bias.
2. **An `allowance` or `max_swaps` that's negative, or above 2^56, panics,** and a `catch` doesn't help. Both are a `Size`, so the panic is at the caller's own line, as when it passes an `Int` that holds -1 or `Int.max_value()` to mean "no limit". README.md says that a wrong count fails with a `Problem`, and doesn't list these among its exceptions.
3. **Above 1,024 columns, a reordered table with few rows multiplies more slowly than the dense one.** 4 by 1,024 took 153 ns, and 4 by 1,025 took 412, against 139 dense. 4 by 2,048 took 789 ns, against 267 dense and 256 with no swaps. It's ahead again by 16 rows. README.md warns only of such a table's size.
4. **Every version 2 file has the same CRC-32 as a whole,** 0x2144df1c, since it ends with its own. Loading isn't affected, but an updater that compares sizes and CRC-32s would take a retrained table for the one that it already has.
