import ./kernels { Kernel }

// rsqrt-single is correctly rounded everywhere, so these are its only errors.
fn rsqrt_except(results: [(u16, u16)]) -> Sweep {
  var sweep = Sweep.of(:rsqrt_single)
  for (input, returned) in results { sweep.results[input] = returned }
  sweep
}

fn inputs(changes: [Change]) -> List<u16> { changes.map(change => change.after.input.bits()) }

test "a sweep is neither better nor worse than itself" {
  sweep = Sweep.of(each(Kernel.all))
  expect Comparison.of(sweep, sweep) == Comparison { better: [], worse: [] }
}

test "an input that broke isn't hidden by one that was mended" {
  comparison = Comparison.of(rsqrt_except([(0x3c00, 0x3c01)]), rsqrt_except([(0x4400, 0x3801)]))
  expect comparison.is_regression()
  expect inputs(comparison.better) == [0x3c00]
  expect inputs(comparison.worse) == [0x4400]
}

test "an error that shrinks is better, and one that grows is worse, even if neither is 0" {
  // The right answer is 0x3c00, so these are 1 and 5 ulp, 5 and 6 ulp, and 5 ulp and a NaN.
  (near, far) = each((0x3c01, 0x3c05), (0x3c05, 0x3bfa), (0x3c05, 0x7e00))
  (good, bad) = (rsqrt_except([(0x3c00, u16(near))]), rsqrt_except([(0x3c00, u16(far))]))
  mended = Comparison.of(bad, good)
  expect inputs(mended.better) == [0x3c00] and mended.worse == []
  broken = Comparison.of(good, bad)
  expect inputs(broken.worse) == [0x3c00] and broken.better == []
}

test "the first and the last pattern are compared, and only getting worse counts" {
  broken = rsqrt_except([(each(0x0000, 0xffff), 0x3c00)])
  expect Comparison.of(rsqrt_except([]), broken).is_regression()
  expect not Comparison.of(broken, rsqrt_except([])).is_regression()
}

test "another NaN payload, or the same error on the other side, is no change" {
  earlier = rsqrt_except([(0xbc00, 0x7e00), (0x3c00, 0x3c01)])
  later = rsqrt_except([(0xbc00, 0xfc01), (0x3c00, 0x3bff)])
  expect Comparison.of(earlier, later) == Comparison { better: [], worse: [] }
}

test "sweeps of different functions can't be compared" {
  expect Comparison.of(Sweep.of(:exp_half), Sweep.of(:rsqrt_half)) fails DifferentFunctions { .. }
}

test "the largest regressions come first, and of equal ones, the lowest input" {
  // These are 1, 2, 1 and 2 ulp off, and a NaN mismatch.
  later = rsqrt_except([
    (0x3400, 0x4001),
    (0x3c00, 0x3c02),
    (0x4400, 0x3801),
    (0x4c00, 0x3402),
    (0xffff, 0),
  ])
  comparison = Comparison.of(rsqrt_except([]), later)
  expect inputs(comparison.largest_regressions(2)) == [0xffff, 0x3c00]
  expect inputs(comparison.largest_regressions(9)) == [0xffff, 0x3c00, 0x4c00, 0x3400, 0x4400]
}
