// What calibrating chose, and how that's printed.
part of twooffour

pub data CalibrationReport {
  // The usual report of the classifier's table. Its swaps are the ones that were used.
  pruning: Report,

  // What was added to each bias. They're zeros if plain pruning won.
  corrections: List<Int>,

  // The classifier against the dense table, on the samples.
  comparison: Comparison,

  // How many swaps plain pruning makes, and how many of the samples' decisions it changes.
  plain_swap_count: Int,
  plain_changed_count: Int,

  // This is none unless the allowance gave up the swaps.
  without_allowance: UsualWinner? = none,

  // This is none unless the allowance was enough and the swaps stayed. Then it's how many samples
  // the corrected candidate with no swaps changes, which is more than plain pruning does.
  refused_changed_count: Int? = none,
}

// How many swaps the usual winner used, and how many of the samples' decisions it changed.
pub data UsualWinner { swap_count: Int, changed_count: Int }

pub CalibrationReport is Shown {
  fn text(self) -> Text {
    changed = "{@comparison.changed.size} of {@comparison.input_count}"
    lines = """
      {@pruning}
      Swaps used: {@pruning.swaps.size} of {@plain_swap_count}
      Decisions changed: {changed} ({@plain_changed_count} with plain pruning)
      """

    if @refused_changed_count is some(count) {
      cost = "no swaps would change {count} of {@comparison.input_count}"
      return "{lines}\nAllowance not used: {cost}, more than plain pruning"
    }

    usual = @without_allowance else return lines
    swaps = "{usual.swap_count} of {@plain_swap_count} swaps"
    usual_changed = "{usual.changed_count} of {@comparison.input_count} changed"
    "{lines}\nWithout the allowance: {swaps}, {usual_changed}"
  }
}
