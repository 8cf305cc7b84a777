// Compares two sweeps input by input. Comparing their summaries would miss an input that broke
// while another was mended.
import ./measurement { Measurement }
import ./reference { Function }
import ./sweep { Sweep, pattern_count }

// One input, as it was measured in each sweep.
pub data Change { before: Measurement, after: Measurement }

pub data Comparison { better: List<Change>, worse: List<Change> }

pub data DifferentFunctions { earlier: Function, later: Function }

DifferentFunctions is Shown {
  fn text(self) -> LogLine { "can't compare a report on {@earlier} with one on {@later}" }
}

pub fn Comparison.of(earlier: Sweep, later: Sweep) -> Comparison {
  if earlier.function != later.function {
    fail DifferentFunctions { earlier: earlier.function, later: later.function }
  }

  before = earlier.measurements()
  after = later.measurements()
  changes =
    List.filled_by(pattern_count, bits => Change { before: before[bits], after: after[bits] })
  Comparison {
    better: changes.filter(change => change.before.error().exceeds(change.after.error())),
    worse: changes.filter(change => change.after.error().exceeds(change.before.error())),
  }
}

pub fn Comparison.is_regression(self) -> Bool { not @worse.is_empty() }
