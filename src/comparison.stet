// Compares two sweeps input by input. Comparing their summaries would miss an input that broke
// while another was mended.
import half { F16 }
import ./measurement { Measurement }
import ./reference { Function }
import ./sweep { Sweep, pattern_count }
import ./ulp

// One input, as it was measured in each sweep.
pub data Change { before: Measurement, after: Measurement }

pub data Comparison { better: List<Change>, worse: List<Change> }

pub data DifferentFunctions { earlier: Function, later: Function }

DifferentFunctions is Shown {
  fn text(self) -> LogLine { "can't compare a report on {@earlier} with one on {@later}" }
}

spec fn error_at(sweep: Sweep, bits: Int) -> ulp.Error {
  expected = sweep.function.correctly_rounded(F16.from_bits(u16(bits)))
  ulp.error(F16.from_bits(sweep.results[bits]), expected)
}

pub fn Comparison.of(earlier: Sweep, later: Sweep) -> Comparison {
  claim fails == (earlier.function != later.function)
  claim if succeeds {
    result.is_regression()
      == any bits in 0..65_536 { error_at(later, bits).exceeds(error_at(earlier, bits)) }
  }

  if earlier.function != later.function {
    fail DifferentFunctions { earlier: earlier.function, later: later.function }
  }

  before = earlier.measurements()
  after = later.measurements()
  changes =
    List.filled_by(pattern_count, bits => Change { before: before[bits], after: after[bits] })
  Comparison {
    better: changes.filter(change => change.before.error().exceeds(change.after.error())),
    worse: changes.filter(change => change.after.error().exceeds(change.before.error())),
  }
}

pub fn Comparison.is_regression(self) -> Bool { not @worse.is_empty() }
