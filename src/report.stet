// Adds measurements up, section by section.
import ./measurement { Measurement, Section }
import ./ulp

// Bucket n of a histogram has the errors that are n bits long: 0, 1, 2-3, 4-7 and so on.
pub const nan_bucket = 17
pub const bucket_count = nan_bucket + 1
pub type Bucket = Int where 0 <= it < bucket_count

pub fn bucket_of(error: ulp.Error) -> Bucket {
  claim (result == 0) == (error == :ulps(0))
  claim (result == nan_bucket) == (error == :nan_mismatch)
  claim if error is :ulps(steps) { (1 << result) / 2 <= steps < 1 << result }

  match error {
    :ulps(steps) => steps.bit_width()
    :nan_mismatch => nan_bucket
  }
}

pub data Tally {
  count: Size = 0,
  histogram: [Size; bucket_count] = [0; bucket_count],
  worst: Measurement? = none,
}

// Of equal errors it keeps the first.
fn worse_of(held: Measurement?, next: Measurement) -> Measurement {
  if held is some(worst) and not next.error().exceeds(worst.error()) { worst } else { next }
}

fn Tally.add(edit self, next: Measurement) {
  @count += 1
  @histogram[bucket_of(next.error())] += 1
  @worst = worse_of(@worst, next)
}

const section_count = Section.all.size

pub type Report { pub readonly worst: Measurement?, tallies: [Tally; section_count] }

spec fn covers(worst: Measurement?, other: Measurement) -> Bool {
  worst is some(held) and not other.error().exceeds(held.error())
}

pub fn Report.of(measurements: [Measurement]) -> Report {
  // Each measurement is counted in its own section, and in no other.
  claim every section: Section {
    result.tally(section).count == measurements.count(m => m.section() == section)
  }

  claim result.tallies.sum(tally => tally.count) == measurements.size
  claim every tally in result.tallies { tally.histogram.sum() == tally.count }
  claim every section: Section {
    every bucket, count in result.tally(section).histogram {
      count == measurements.count(m => m.section() == section and bucket_of(m.error()) == bucket)
    }
  }

  // No error is above the worst one, overall or in its section.
  claim every m in measurements { covers(result.worst, m) }
  claim every m in measurements { covers(result.tally(m.section()).worst, m) }

  // The worst ones were really measured.
  claim if result.worst is some(worst) { measurements.has(worst) }
  claim every section: Section {
    if result.tally(section).worst is some(worst) {
      measurements.has(worst) and worst.section() == section
    }
  }

  // Of equal errors, the first is the one that's kept.
  claim if result.worst is some(worst) {
    measurements.first_where(m => m.error() == worst.error()) == worst
  }

  var report = Report { worst: none, tallies: [Tally {}; section_count] }
  for next in measurements {
    report.worst = worse_of(report.worst, next)
    report.tallies[Int(next.section())].add(next)
  }

  report
}

pub fn Report.tally(self, section: Section) -> Tally { @tallies[Int(section)] }
