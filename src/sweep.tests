test "every kernel runs on every pattern, in order" {
  measurements = Sweep.of(each(Kernel.all)).measurements()
  expect measurements.map(each => Int(each.input.bits())) == List.filled_by(65_536, bits => bits)
}

test "each NaN pattern reaches a kernel as it is" {
  // exp-half returns a NaN that it's given, so its results show what it saw.
  results = Sweep.of(:exp_half).results
  sign = each(0, 0x8000)
  for bits in sign + 0x7c01..=sign + 0x7fff { expect results[bits] == bits }
}

test "a measurement has the kernel's answer and the right one" {
  at_four = Sweep.of(:sigmoid_hard).measurements()[0x4400]
  expect at_four.input.to_f32() == 4.0
  expect at_four.returned.to_f32() == 1.0
  expect at_four.expected.to_f32() == 2011.0 / 2048.0
}

test "a saved sweep reads back the same" {
  sweep = Sweep.of(each(Kernel.all))
  expect Sweep.decode(sweep.encode()) == sweep
}

test "a damaged sweep is refused" {
  saved = Sweep.of(:exp_half).encode()
  damaged = each(
    "",
    saved.first_bytes(saved.size - 1),
    saved.replace("[15360,", "["),
    saved.replace("[15360,", "[15360,15360,"),
    saved.replace("[15360,", "[65536,"),
    saved.replace(`"exp"`, `"cos"`),
  )
  expect Sweep.decode(damaged) fails json.Error { .. }
}
