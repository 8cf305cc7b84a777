// Compares two sweeps input by input. Comparing their summaries would miss an input that broke
// while another was mended.
import ./measurement { Measurement }
import ./reference { Function }
import ./sweep { Sweep, pattern_count }

// One input, as it was measured in each sweep.
pub data Change { before: Measurement, after: Measurement }

pub data Comparison { better: List<Change>, worse: List<Change> }

pub data DifferentFunctions { earlier: Function, later: Function }

DifferentFunctions is Shown {
  fn text(self) -> LogLine { "can't compare a report on {@earlier} with one on {@later}" }
}

// Every input, in the order of its bits.
pub spec fn all_changes(earlier: Sweep, later: Sweep) -> [Change] {
  range_list(0, 65_536).map(bits => Change { before: earlier.at(bits), after: later.at(bits) })
}

pub spec fn got_better(change: Change) -> Bool {
  change.before.error().exceeds(change.after.error())
}

pub spec fn got_worse(change: Change) -> Bool {
  change.after.error().exceeds(change.before.error())
}

pub spec fn has_regression(earlier: Sweep, later: Sweep) -> Bool {
  any bits in 0..65_536 { later.at(bits).error().exceeds(earlier.at(bits).error()) }
}

pub fn Comparison.of(earlier: Sweep, later: Sweep) -> Comparison {
  claim fails == (earlier.function != later.function)
  claim if succeeds { result.is_regression() == has_regression(earlier, later) }

  // Each list has every input whose error moved that way, by any amount, once and in order.
  claim if succeeds {
    result.better == all_changes(earlier, later).filter(got_better)
  }

  claim if succeeds {
    result.worse == all_changes(earlier, later).filter(got_worse)
  }

  if earlier.function != later.function {
    fail DifferentFunctions { earlier: earlier.function, later: later.function }
  }

  before = earlier.measurements()
  after = later.measurements()
  changes =
    List.filled_by(pattern_count, bits => Change { before: before[bits], after: after[bits] })
  prove changes == all_changes(earlier, later)
  Comparison {
    better: changes.filter(change => change.before.error().exceeds(change.after.error())),
    worse: changes.filter(change => change.after.error().exceeds(change.before.error())),
  }
}

pub fn Comparison.is_regression(self) -> Bool { not @worse.is_empty() }

// The inputs that got worse and have the largest errors now, largest first.
pub fn Comparison.largest_regressions(self, limit: Size) -> List<Change> {
  claim result.size == min(limit, @worse.size)
  claim every change in result { result.count_of(change) <= @worse.count_of(change) }
  claim result.sorted((a, b) => a.after.error().exceeds(b.after.error()))

  // Nothing that's left out has a larger error than one that's listed.
  claim every other in @worse {
    result.has(other)
      or every listed in result { not other.after.error().exceeds(listed.after.error()) }
  }

  var worse = copy @worse
  worse.sort_with((a, b) => a.after.error().exceeds(b.after.error()))
  worse.truncate(limit)
  worse
}
