// Keeps two weights in every group of four, and multiplies straight from the packed form.

pub module

import ./packed { pack }
import ./problem
import ./report { compare }
import ./table

pub type Packed = packed.Packed
pub type Problem = problem.Problem
pub type Report = report.Report
pub type Table = table.Table

pub data Pruning { packed: Packed, report: Report }

// Keeps the two largest magnitudes in each group of four columns, and reports what was discarded.
pub fn prune(original: Table) -> Pruning {
  survivors = pack(original, :unchanged(original.columns))
  Pruning { report: compare(original, survivors.to_table()), packed: survivors }
}
