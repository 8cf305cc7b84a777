import ./reference { Function }

fn section_of(function: Function, bits: u16) -> Section {
  input = F16.from_bits(bits)
  Measurement { input, expected: function.correctly_rounded(input), returned: input }.section()
}

test "a zero, an infinity or a NaN goes by the input, whatever its answer" {
  expect section_of(each(Function.all), each(0x0000, 0x8000)) == :zeros
  expect section_of(each(Function.all), each(0x7c00, 0xfc00)) == :infinities
  expect section_of(each(Function.all), each(0x7c01, 0xffff)) == :nans
}

test "a subnormal input is with the subnormals, if it has an answer" {
  expect section_of(:rsqrt, 0x03ff) == :subnormals
  expect section_of(:rsqrt, 0x83ff) == :nans
}

test "a normal input goes by its answer" {
  expect section_of(:exp, 0x3c00) == :normal      // exp(1)
  expect section_of(:exp, 0x4a00) == :overflow    // exp(12)
  expect section_of(:exp, 0xca00) == :subnormals  // exp(-12)
  expect section_of(:exp, 0xcd00) == :zeros       // exp(-20)
  expect section_of(:rsqrt, 0xbc00) == :nans      // rsqrt(-1)
}
