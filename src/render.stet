// Writes reports and comparisons as text for the terminal.
import half { F16 }
import printf
import unicode
import ./comparison { Change, Comparison }
import ./limits { Limits }
import ./measurement { Measurement, Section }
import ./report { Bucket, Report, Tally, nan_bucket }
import ./sweep { Sweep }
import ./ulp

const bar_width = 40
const listed_regressions = 10

fn error_text(error: ulp.Error) -> Text {
  claim if error is :ulps(steps) {
    result == decimal_with_commas(steps) + " ulp"
  } else {
    result == "NaN mismatch"
  }

  match error {
    :ulps(steps) => "{steps.with_commas()} ulp"
    :nan_mismatch => "NaN mismatch"
  }
}

// The bits come first, since they're exact and tell one NaN from another.
fn half_text(x: F16) -> Text {
  claim result.starts_with("0x" + Int(x.bits()).hex(4) + " (")

  value = x.to_f32()
  is_negative_zero = x.bits() == 0x8000  // It would print as 0.
  "0x{Int(x.bits()).hex(4)} ({if is_negative_zero { "-0" } else { "{value}" }})"
}

fn measurement_text(measured: Measurement) -> Text {
  claim result.starts_with("input " + half_text(measured.input))

  "input {half_text(measured.input)}, returned {half_text(measured.returned)}, "
    + "expected {half_text(measured.expected)}"
}

fn bucket_label(bucket: Bucket) -> Text {
  if bucket == nan_bucket { return error_text(:nan_mismatch) }
  if bucket <= 1 { return "{bucket} ulp" }
  low = 1 << (bucket - 1)
  "{low.with_commas()}-{(2 * low - 1).with_commas()} ulp"
}

// Leaves out the empty buckets. A bar is rounded up, so that even one input shows.
fn histogram_text(tally: Tally) -> Text {
  var text = ""
  for bucket, count in tally.histogram {
    if count == 0 { continue }
    bar = "#".repeat((count * bar_width).ceil_div(tally.count))
    text.add("  {bucket_label(bucket).pad_start(17)}  {count.with_commas().pad_start(6)}  {bar}\n")
  }

  text
}

fn section_text(section: Section, tally: Tally) -> Text {
  spec counted = section.name + ": " + tally.count.with_noun("input", "inputs")
  claim match tally.worst {
    none => result == counted + "\n"
    some(worst) if worst.error() == :ulps(0) => result.starts_with(counted + ", all correct\n")
    some(worst) => result.starts_with(
      counted + ", worst " + error_text(worst.error()) + "\n  " + measurement_text(worst)
    )
  }

  heading = "{section.name}: {tally.count.with_noun("input", "inputs")}"
  worst = tally.worst else return "{heading}\n"
  if worst.error() == :ulps(0) { return "{heading}, all correct\n{histogram_text(tally)}" }

  "{heading}, worst {error_text(worst.error())}\n"
    + "  {measurement_text(worst)}\n"
    + histogram_text(tally)
}

fn worst_text(sweep: Sweep, worst: Measurement) -> Text {
  claim result.starts_with("Worst error: " + error_text(worst.error()))
  claim worst.error() == :ulps(0)
    or result.starts_with(
      "Worst error: "
        + error_text(worst.error())
        + ", in "
        + worst.section().name
        + "\n  input      "
        + half_text(worst.input)
    )

  if worst.error() == :ulps(0) {
    return "Worst error: 0 ulp. Every result is correctly rounded.\n"
  }

  """
    Worst error: {error_text(worst.error())}, in {worst.section().name}
      input      {half_text(worst.input)}
      returned   {half_text(worst.returned)}
      expected   {half_text(worst.expected)}
      reference  {sweep.function.reference(worst.input)}

    """
}

fn title_text(sweep: Sweep) -> Text {
  // The name may be a file's.
  "{printf.replace_control_chars(sweep.kernel)}: {sweep.function.name} on all 65,536 inputs\n\n"
}

fn sections_text(summary: Report) -> Text {
  claim result
    == Section.all.flat_map(section => "\n" + section_text(section, summary.tally(section)).bytes)

  var text = ""
  for section in Section.all {
    text.add("\n{section_text(section, summary.tally(section))}")
  }

  text
}

pub fn report_text(sweep: Sweep) -> Text {
  claim never panics

  // The input that's shown was really measured, and no input has a larger error.
  claim any shown in 0..65_536 {
    result
        == title_text(sweep)
          + worst_text(sweep, sweep.at(shown))
          + sections_text(Report.of(sweep.measurements()))
      and every bits in 0..65_536 { not sweep.at(bits).error().exceeds(sweep.at(shown).error()) }
  }

  summary = Report.of(sweep.measurements())
  worst = summary.worst else panic("a sweep has measurements")
  prove worst == sweep.at(Int(worst.input.bits()))
  prove every bits in 0..65_536 { not sweep.at(bits).error().exceeds(worst.error()) } by {
    prove sweep.measurements()[bits] == sweep.at(bits)
  }

  title_text(sweep) + worst_text(sweep, worst) + sections_text(summary)
}

fn limit_line(section: Section, limits: Limits, measurements: [Measurement]) -> Text {
  claim match limits.on(section) {
    :unlimited => result == "  " + section.name + ": no limit\n"
    :at_most(most) => result
      == "  "
        + section.name
        + ": at most "
        + decimal_with_commas(most)
        + " ulp, "
        + decimal_with_commas(
          measurements.count(
            m => m.section() == section and not limits.on(section).allows(m.error())
          )
        )
        + " over\n"
  }

  :at_most(most) = limits.on(section) else return "  {section.name}: no limit\n"
  over = limits.count_over_in(section, measurements)
  "  {section.name}: at most {Int(most).with_commas()} ulp, {over.with_commas()} over\n"
}

fn limits_verdict(sweep: Sweep, limits: Limits) -> Text {
  spec over_count = sweep.measurements().count(m => not limits.on(m.section()).allows(m.error()))
  claim if limits.are_broken_by(sweep) {
    result == "Over the limits: " + over_count.with_noun("input", "inputs") + ".\n"
  } else {
    result == "Within the limits.\n"
  }

  over = limits.count_over(sweep.measurements())
  if over == 0 { return "Within the limits.\n" }
  "Over the limits: {over.with_noun("input", "inputs")}.\n"
}

// This follows the report, so it begins with a blank line.
pub fn limits_text(sweep: Sweep, limits: Limits) -> Text {
  claim never panics
  claim result
    == "\nLimits\n"
      + Section.all.flat_map(section => limit_line(section, limits, sweep.measurements()).bytes)
      + limits_verdict(sweep, limits)

  measurements = sweep.measurements()
  var text = "\nLimits\n"
  for section in Section.all { text.add(limit_line(section, limits, measurements)) }
  text + limits_verdict(sweep, limits)
}

fn worst_cell(tally: Tally) -> Text {
  claim if tally.worst is some(worst) { result == error_text(worst.error()) } else { result == "-" }

  if tally.worst is some(worst) { error_text(worst.error()) } else { "-" }
}

fn count_cell(changes: [Change], section: Section) -> Text {
  changes.count(change => change.after.section() == section).with_commas()
}

spec fn count_in(changes: [Change], section: Section) -> Int {
  changes.count(change => change.after.section() == section)
}

fn table_rows(earlier: Sweep, later: Sweep, comparison: Comparison) -> List<List<Text>> {
  // Each section has a row, and each figure is under its own heading.
  claim result.size == 1 + Section.all.size
  claim result[0] == ["section", "worst before", "worst now", "better", "worse"]
  claim every section: Section {
    result[1 + Int(section)] is [name, worst_before, worst_now, better, worse]
      and name == section.name
      and worst_before == worst_cell(Report.of(earlier.measurements()).tally(section))
      and worst_now == worst_cell(Report.of(later.measurements()).tally(section))
      and better == decimal_with_commas(count_in(comparison.better, section))
      and worse == decimal_with_commas(count_in(comparison.worse, section))
  }

  before = Report.of(earlier.measurements())
  after = Report.of(later.measurements())
  var rows: List<List<Text>> = [["section", "worst before", "worst now", "better", "worse"]]
  for section in Section.all {
    rows.push([
      section.name,
      worst_cell(before.tally(section)),
      worst_cell(after.tally(section)),
      count_cell(comparison.better, section),
      count_cell(comparison.worse, section),
    ])
  }

  rows
}

fn table_text(rows: [List<Text>]) -> Text {
  unicode.format_table(rows, [:left, :right, :right, :right, :right])
}

fn change_line(change: Change) -> Text {
  spec was = error_text(change.before.error())
  spec now = error_text(change.after.error())
  claim result.starts_with("  " + was + " -> " + now + ": input " + half_text(change.after.input))

  "  {error_text(change.before.error())} -> {error_text(change.after.error())}: "
    + "{measurement_text(change.after)}\n"
}

fn verdict_text(comparison: Comparison) -> Text {
  claim if comparison.worse.is_empty() {
    result == "No regression: no input got worse.\n"
  } else {
    result
      == "Regression: "
        + comparison.worse.size.with_noun("input", "inputs")
        + " got worse.\n"
        + comparison.largest_regressions(10).flat_map(change => change_line(change).bytes)
        + if comparison.worse.size <= 10 {
          ""
        } else {
          "  and "
            + decimal_with_commas(comparison.worse.size - 10)
            + " more, with no larger errors\n"
        }
  }

  if not comparison.is_regression() { return "No regression: no input got worse.\n" }

  listed = comparison.largest_regressions(listed_regressions)
  var text = "Regression: {comparison.worse.size.with_noun("input", "inputs")} got worse.\n"
  for change in listed { text.add(change_line(change)) }

  unlisted = comparison.worse.size - listed.size
  if unlisted > 0 {
    text.add("  and {unlisted.with_commas()} more, with no larger errors\n")
  }

  text
}

pub fn comparison_text(earlier: Sweep, later: Sweep, comparison: Comparison) -> Text {
  claim result.ends_with(
    table_text(table_rows(earlier, later, comparison)) + "\n" + verdict_text(comparison)
  )

  // The kernels' names come from files.
  names = printf.replace_control_chars("from {earlier.kernel} to {later.kernel}")
  "{later.function.name}: {names}\n\n"
    + "{table_text(table_rows(earlier, later, comparison))}\n"
    + verdict_text(comparison)
}
