# Reviews

## 2027-01-09, at 6c499ea
**No bug found.** The first point under "For the owner to decide" matters most.

### What was tried
A separate program imported the package. Its answers were compared with a new model in Python and C, which follows README.md and NOTES.md. The first two sets ran in builds with AVX-512, without it, and for development.
- 24,000 prunings and calibrations, of up to 4,100 rows or 2,049 columns. They had many ties, repeated rows and columns, -128, short groups, biases at the ends of 32 bits, and limits and allowances from 0 to 2^56. Swaps, reports, scores, decisions, sizes and saved bytes all agreed.
- 40,000 saved tables and classifiers, in both versions, with up to 65,537 columns. Most were changed, cut short, doubled or given false counts, many with the checksum mended. Just those that the format allows were loaded, and nothing panicked.
- The swaps of random tables of 2^21, 2^21 + 1 and 2^22 + 3 rows, against a plain search.
- Tables that were built to lose nothing, and then shuffled. They lost from 0 to 1.3%, as "Limits" warns.
- The search's time on ramps, peaks, smooth rows and ties, up to 1,024 by 4,096 and 4 by 65,537. None took over four times as long as a random table did.
- Calibrating with no allowance, 0 and 2^56, on up to 3 million rows, 2 million columns or 500,000 samples. The allowance made little difference to the time.
- The ticket's seven cases, README.md's examples, wrong sizes, and a release of a caller that claims `never allocates` and `never panics`.

### For the owner to decide
README.md or NOTES.md gives each of these, so they aren't counted as bugs.
1. **An allowance is often refused where the ticket's words grant it,** and the report doesn't say why. This is the open question in NOTES.md.
   - Take the ticket's rows 4, 2, 3, 1, 9, 9, 6, 8 and 0, 8, 4, 8, 8, 6, 5, 3, zero biases, the samples [1, 0, 0, 2, 2, 0, 1, 2] and [1, 3, 2, 3, 1, 3, 2, 0], and an allowance of 1. The usual winner changes no sample, and the candidate with no swaps changes one. The ticket gives that candidate, in 44 bytes. The package keeps both swaps, in 47, since plain pruning changes no sample either.
   - It isn't rare. With random tables of 4 by 64 and 500 samples that average 40, an allowance of 5 was enough for 23 of 100 tables, and was refused for 3 of those. An allowance of all 500 left the swaps in 21 of 100, and **in 100 of 100 when the samples averaged zero.**
   - `max_swaps: 0` does get a classifier with no swaps, but takes a second calibration.
2. **With very few samples, an allowance can cost far more than the report shows.** A correction fits one sample exactly, so even 0 gives up the swaps. One table of 4 by 64, with weights of ±100 and ±1 striped as in the ticket's case 5, reported "0 of 1" changed either way. Of 1,000 inputs, it changed 3 with the swaps and 245 without.
3. **Version 1 loads most damage as another table.** Of the 1,968 one-bit changes to a table of 4 by 64, 1,124 loaded.
4. **Saving `classifier.packed` in place of the classifier loses the biases with no warning,** since `Classifier.from_bytes` takes a bare table. The first sample of the ticket's case 1 then scores [28, 28], and not [53, 49].
5. **`max_swaps` doesn't bound the time.** A table of 16 by 400,000 that's all 1s took 86 s with a limit of 1.
6. **A small table grows in memory.** README.md's 2 by 8 classifier has 16 weights, and its `size_in_bytes()` is 152, or 88 with no swaps.

Also seen: a report prints "Without the 1,017 column swaps", but none of its other numbers has a comma.
