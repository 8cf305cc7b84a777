fn rounded(function: Function, input: u16) -> u16 {
  function.correctly_rounded(F16.from_bits(input)).bits()
}

test "familiar values" {
  expect rounded(:exp, 0x3c00) == 0x4170    // exp(1) is nearest to 2.71875.
  expect rounded(:rsqrt, 0x4400) == 0x3800  // rsqrt(4) is 0.5.
  expect rounded(:sigmoid, 0x0000) == 0x3800
}

test "zeros and infinities" {
  expect rounded(:exp, 0xfc00) == 0x0000
  expect rounded(:exp, 0x7c00) == 0x7c00
  expect rounded(:rsqrt, 0x0000) == 0x7c00
  expect rounded(:rsqrt, 0x8000) == 0xfc00
  expect rounded(:rsqrt, 0x7c00) == 0x0000
  expect rounded(:sigmoid, 0xfc00) == 0x0000
  expect rounded(:sigmoid, 0x7c00) == 0x3c00
}

test "a NaN, or a negative number's root, gives a NaN" {
  expect each(Function.all).reference(F16.from_bits(0x7c01)).is_nan()
  expect Function.rsqrt.reference(F16.from_bits(each(0x8001, 0xbc00, 0xfc00))).is_nan()
}

test "exp overflows between 11.086 and 11.094" {
  expect rounded(:exp, 0x498b) == 0x7bf7
  expect rounded(:exp, 0x498c) == 0x7c00
}

// sigmoid(3/1024) is a hair under the midpoint of 0x3801 and 0x3802. An F32 would land on it.
expect rounded(:sigmoid, 0x1a00) == 0x3801
