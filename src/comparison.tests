import ./kernels { Kernel }

// rsqrt-single is correctly rounded everywhere, so these are its only errors.
fn rsqrt_except(results: [(u16, u16)]) -> Sweep {
  var sweep = Sweep.of(:rsqrt_single)
  for (input, returned) in results { sweep.results[input] = returned }
  sweep
}

fn inputs(changes: [Change]) -> List<u16> { changes.map(change => change.after.input.bits()) }

test "a sweep is neither better nor worse than itself" {
  sweep = Sweep.of(each(Kernel.all))
  expect Comparison.of(sweep, sweep) == Comparison { better: [], worse: [] }
}

test "an input that broke isn't hidden by one that was mended" {
  comparison = Comparison.of(rsqrt_except([(0x3c00, 0x3c01)]), rsqrt_except([(0x4400, 0x3801)]))
  expect comparison.is_regression()
  expect inputs(comparison.better) == [0x3c00]
  expect inputs(comparison.worse) == [0x4400]
}

test "the first and the last pattern are compared, and only getting worse counts" {
  broken = rsqrt_except([(each(0x0000, 0xffff), 0x3c00)])
  expect Comparison.of(rsqrt_except([]), broken).is_regression()
  expect not Comparison.of(broken, rsqrt_except([])).is_regression()
}

test "another NaN payload, or the same error on the other side, is no change" {
  earlier = rsqrt_except([(0xbc00, 0x7e00), (0x3c00, 0x3c01)])
  later = rsqrt_except([(0xbc00, 0xfc01), (0x3c00, 0x3bff)])
  expect Comparison.of(earlier, later) == Comparison { better: [], worse: [] }
}

test "sweeps of different functions can't be compared" {
  expect Comparison.of(Sweep.of(:exp_half), Sweep.of(:rsqrt_half)) fails DifferentFunctions { .. }
}
