# Calibrating a classifier
If your inputs don't average zero, as spectra don't, the discarded weights shift each output. `calibrate` corrects the biases for that, and may use fewer swaps.

```stet
import local/twooffour { Classifier, Table, calibrate }

fn main() {
  dense = Table.new(2, 8, [
    4, 2, 3, 1, 9, 9, 6, 8,
    0, 8, 4, 8, 8, 6, 5, 3,
  ])

  samples: List<List<i8>> = [
    [1, 0, 2, 2, 0, 2, 0, 2],
    [0, 1, 3, 0, 1, 1, 3, 0],
    [3, 2, 2, 3, 2, 0, 1, 3],
  ]

  calibration = calibrate(dense, [0, 0], samples)
  Console.print("{calibration.report}")

  classifier = Classifier.from_bytes(calibration.classifier.to_bytes())
  Console.print("{classifier.scores(samples[0])}, so row {classifier.decide(samples[0])}")
}
```
```text
Nonzero weights discarded: 7 of 16
Largest magnitude discarded: 6
Magnitude lost: 24 of 84 (28.6%)
Without the 1 column swap: 29 of 84 (34.5%)
Swaps used: 1 of 2
Decisions changed: 0 of 3 (1 with plain pruning)
[57, 49], so row 0
```

[The calls](calls.md#classifiers) lists what a classifier and its report can do.

## Which candidate wins
Say that plain pruning makes s swaps. These are the candidates:
- For each k from 0 to 8, the table pruned with the first k × s / 8 of them, rounded down, and with corrected biases. A row's correction is the mean, over the samples, of its dense product less its pruned one, rounded to the nearest integer with halves away from zero. A bias that wouldn't fit in 32 bits stops at the nearer end of that range, and the report has what was really added. The other rows are corrected as usual, so you can switch a row off with the lowest bias. Such a row still takes a positive correction.
- Plain pruning, with your biases as they are.

A sample is *changed* if a candidate decides it differently from the dense table. The candidate that changes the fewest is the *usual winner*. A tie goes to a corrected one, and then to the most swaps. **The winner was chosen on your samples, so its report flatters it.** Run `compare` on inputs that you held back.

## Giving up the swaps
A column order takes room, and may barely help. An `allowance` is a count of samples, zero or more, that you'd trade for it. If the usual winner uses any swaps, and the corrected candidate with none changes at most that many more samples, you get that candidate instead. So 0 gives up the swaps on a tie. It never picks a candidate with only some of the swaps, and it works together with `max_swaps`.

**An allowance counts only your samples, so with few it can look free when it isn't.** With one sample, even 0 nearly always gives up the swaps, since a correction fits that sample exactly. With few, calibrate with and without the allowance, and `compare` both classifiers on inputs that you held back.

The report describes the classifier that you get, and has a seventh line if the swaps were given up. With `allowance: 1`, the example above saves in 44 bytes in place of 47, and its report ends:
```text
Swaps used: 0 of 2
Decisions changed: 1 of 3 (1 with plain pruning)
Without the allowance: 1 of 2 swaps, 0 of 3 changed
```

Whatever the allowance, **the usual winner stays if the candidate with no swaps changes more samples than plain pruning does.** That's common when the inputs average zero. If your allowance was enough, the report then has that candidate's count in `refused_changed_count`, and in a seventh line. With `max_swaps: 1, allowance: 1`, the example's report ends:
```text
Swaps used: 1 of 1
Decisions changed: 0 of 3 (0 with plain pruning)
Allowance not used: no swaps would change 1 of 3, more than plain pruning
```
In every other case, the report has six lines.
