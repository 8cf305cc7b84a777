import half { F16 }
import ./kernels { Kernel }
import ./sweep { Sweep }

fn measured(input: u16, expected: u16, returned: u16) -> Measurement {
  Measurement {
    input: F16.from_bits(input),
    expected: F16.from_bits(expected),
    returned: F16.from_bits(returned),
  }
}

fn section_sizes(kernel: Kernel) -> List<Size> {
  report = Report.of(Sweep.of(kernel).measurements())
  Section.all.map(section => report.tally(section).count)
}

// The positive normals; both zeros; the positive subnormals; both infinities; the NaNs and the
// finite negative numbers; and no overflow.
expect section_sizes(:rsqrt_bits) == [30 * 1024, 2, 1023, 2, 2046 + 31_743, 0]

test "each kernel's sections add up to 65,536" {
  expect section_sizes(each(Kernel.all)).sum() == 65_536
}

test "buckets double in width" {
  steps: List<ulp.Steps> = [0, 1, 2, 3, 4, 7, 8, 32_767, 32_768, 63_488]
  expect steps.map(n => bucket_of(:ulps(n))) == [0, 1, 2, 2, 3, 3, 4, 15, 16, 16]
}

test "a bad edge case is the worst overall, and leaves the normal section alone" {
  near_miss = measured(0x3c00, 0x3c00, 0x3c02)
  lost_nan = measured(0x7e00, 0x7e00, 0x0000)
  report = Report.of([near_miss, lost_nan, measured(0x7c00, 0x7c00, 0xfc00)])
  expect report.worst == lost_nan
  expect report.tally(:normal).worst == near_miss
  expect report.tally(:normal).histogram[2] == 1
  expect report.tally(:nans).histogram[nan_bucket] == 1
  expect report.tally(:overflow).worst is none
}

test "of equal errors, the first is reported" {
  first = measured(0x3c00, 0x3c00, 0x3c01)
  expect Report.of([first, measured(0x3c01, 0x3c00, 0x3bff)]).worst == first
}
