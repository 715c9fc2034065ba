// Prunes a made-up classifier of a turbine's vibration spectrum. Each fault raises a few
// neighboring bins around its frequency, and again at twice that. So its large weights crowd into
// the same groups, and swapping columns saves most of them.
import twooffour { Packed, Table, prune }

const bins = 64

table Fault    | bin: Int | title: Str {
  imbalance    | 2        | "rotor imbalance"
  misalignment | 6        | "shaft misalignment"
  cage         | 9        | "bearing cage"
  roller       | 14       | "bearing roller"
  outer_race   | 18       | "outer race"
  inner_race   | 22       | "inner race"
  planet_gear  | 26       | "planet gear"
  sun_gear     | 30       | "sun gear"
}

fn peak(center: Int, height: Int, bin: Int) -> Int {
  max(0, height - height * (bin - center).abs() / 3)
}

// How strongly a fault shows in one bin.
fn signature(fault: Fault, bin: Int) -> Int {
  max(peak(fault.bin, 120, bin), peak(2 * fault.bin, 60, bin))
}

// A fault's spectrum, over a ripple that stands for noise.
fn spectrum(fault: Fault) -> List<i8> {
  List.filled_by(bins, bin => i8(signature(fault, bin) * 3 / 4 + bin * 7 % 23))
}

fn main() {
  // There's a row for each fault, and energy outside its peaks counts a little against it.
  weights = Fault.all.flat_map(fault => List.filled_by(bins, bin => i8(signature(fault, bin) - 2)))
  classifier = Table.new(Fault.all.size, bins, weights)

  // Prune once, wherever the classifier is trained.
  pruning = prune(classifier)
  saved = pruning.packed.to_bytes()
  Console.print("{pruning.report}")
  Console.print("Saved in {saved.size} bytes, down from {classifier.weights.size}\n")

  // The turbine's program only needs the saved bytes, and passes its bins in their usual order.
  packed = Packed.from_bytes(saved)
  Console.print("Real fault          Diagnosis           Score  Unpruned")
  for fault in Fault.all {
    scores = packed.multiply(spectrum(fault))
    best = scores.find_max_by(score => score) else panic("there's a score for each fault")
    unpruned = classifier.multiply(spectrum(fault))[best]
    Console.print(
      "{fault.title.pad_end(20)}{Fault.all[best].title.pad_end(20)}{scores[best]}  {unpruned}"
    )
  }
}
