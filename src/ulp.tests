fn between(returned: u16, expected: u16) -> Error {
  error(F16.from_bits(returned), F16.from_bits(expected))
}

test "neighbors are one step apart, even where the spacing changes" {
  expect between(0x3c00, 0x3c00) == :ulps(0)
  expect between(0x3bff, 0x3c00) == :ulps(1)
  expect between(0x03ff, 0x0400) == :ulps(1)
  expect between(0x7c00, 0x7bff) == :ulps(1)
}

test "zero is one step on the way between the signs, but its own sign matters" {
  expect between(0x8001, 0x0001) == :ulps(2)
  expect between(0x8000, 0x0001) == :ulps(1)
  expect between(0x8000, 0x0000) == :ulps(1)
  expect between(0xfc00, 0x7c00) == :ulps(63_488)
}

test "NaNs agree with each other, and with nothing else" {
  expect between(each(0x7c01, 0x7e00, 0xffff), each(0x7e00, 0xfc01)) == :ulps(0)
  expect between(0x7c01, 0x7c00) == :nan_mismatch
  expect between(0x0000, 0xfe00) == :nan_mismatch
}

fn all_values() -> List<F32> { List.filled_by(65_536, i => F16.from_bits(u16(i)).to_f32()) }

test "each pattern's class agrees with its value" {
  for bits, value in all_values() {
    expected: Class = if value.is_nan() {
      :nan
    } else if not value.is_finite() {
      :infinity
    } else if value == 0.0 {
      :zero
    } else if value.abs() < 1.0 / 16384.0 {
      :subnormal
    } else {
      :normal
    }

    expect class_of(F16.from_bits(u16(bits))) == expected
  }
}

test "the error counts the values that lie between two numbers" {
  var values = all_values().filter(value => not value.is_nan() and value.bits() != 0x8000_0000)
  values.sort_by(value => value)
  from = each(0, 1, 20_000, 31_743, 31_744, 31_745, 50_000, 63_488)
  for to, value in values {
    expect error(F16.from_f32(value), F16.from_f32(values[from])) == :ulps((to - from).abs())
  }
}
