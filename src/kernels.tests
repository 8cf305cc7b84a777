fn Kernel.at(self, x: F32) -> F32 { @apply(F16.from_f32(x)).to_f32() }

test "each kernel approximates the function that it's listed under" {
  kernel = each(Kernel.all)
  x: F32 = each(0.1, 0.5, 1.0)
  truth = kernel.function.reference(F16.from_f32(x))
  expect (F64(kernel.at(x)) / truth - 1.0).abs() < 0.04
}

test "the single-precision kernels handle their edge cases" {
  expect Kernel.exp_single.at(-F32.infinity()) == 0.0
  expect Kernel.exp_single.at(12.0) == F32.infinity()
  expect Kernel.rsqrt_single.at(-0.0) == -F32.infinity()
  expect Kernel.rsqrt_single.at(-1.0).is_nan()
  expect Kernel.sigmoid_single.at(-12.0) > 0.0
}

test "the cheaper kernels have the faults that make them worth checking" {
  expect Kernel.exp_half.at(-12.0) == 0.0
  expect not Kernel.exp_bits.at(F32.nan()).is_nan()
  expect Kernel.rsqrt_bits.at(0.0).is_finite()
  expect Kernel.sigmoid_half.at(-12.0) == 0.0
}
