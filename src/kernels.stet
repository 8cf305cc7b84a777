// The built-in candidates. Most cut corners on purpose, as real kernels do, and finding out what
// that costs is the checker's job. To add one, give it a row in the table and an arm in `apply`.
import half { F16 }
import ./reference { Function }

pub table Kernel | function: Function | description: Str {
  exp_single     | :exp               | "a degree 4 polynomial, in single precision"
  exp_half       | :exp               | "a degree 3 polynomial, in half precision, that flushes tiny results"
  exp_bits       | :exp               | "Schraudolph's trick: one multiply-add makes the result's bits"
  rsqrt_single   | :rsqrt             | "a magic constant and three Newton steps, in single precision"
  rsqrt_half     | :rsqrt             | "a square root and a division, in half precision"
  rsqrt_bits     | :rsqrt             | "a magic constant and one Newton step, with no edge cases"
  sigmoid_single | :sigmoid           | "1 / (1 + exp(-x)), in single precision"
  sigmoid_half   | :sigmoid           | "1 / (1 + exp(-x)), in half precision"
  sigmoid_hard   | :sigmoid           | "the line x / 4 + 1 / 2, clamped between 0 and 1"
}

// The name as the command line spells it.
pub fn Kernel.title(self) -> Text { @name.replace("_", "-") }

// Each kernel is handed the half float itself. An F32 shows every NaN as the same bits, so a kernel
// that was handed one would be run on just one of the 2,046 NaN patterns.
pub fn Kernel.apply(self, input: F16) -> F16 {
  match self {
    :exp_single => exp_single(input)
    :exp_half => exp_half(input)
    :exp_bits => exp_bits(input)
    :rsqrt_single => rsqrt_single(input)
    :rsqrt_half => rsqrt_half(input)
    :rsqrt_bits => rsqrt_bits(input)
    :sigmoid_single => sigmoid_single(input)
    :sigmoid_half => sigmoid_half(input)
    :sigmoid_hard => sigmoid_hard(input)
  }
}

const ln_2: F32 = 0.6931472
const log2_e: F32 = 1.442695

// One F32 operation on half floats, followed by this, gives just what half-precision hardware does.
fn to_half(x: F32) -> F32 { F16.from_f32(x).to_f32() }

// Splits x into k ln 2 + r with a small r, so that exp(x) is 2^k exp(r).
fn exp_f32(x: F32) -> F32 {
  if x.is_nan() { return x }

  // Beyond 20 either way, neither exp nor sigmoid changes as a half float.
  bounded = x.clamp(-20.0, 20.0)
  k = (bounded * log2_e).round_half_even()
  r = bounded - k * ln_2
  series = 1.0 + r * (1.0 + r * (1.0 / 2.0 + r * (1.0 / 6.0 + r * (1.0 / 24.0))))
  series.ldexp(k.to_int() else panic("x was bounded"))
}

fn exp_single(input: F16) -> F16 { F16.from_f32(exp_f32(input.to_f32())) }

fn exp_half(input: F16) -> F16 {
  x = input.to_f32()
  if x.is_nan() { return input }

  k = to_half(x * to_half(log2_e)).round_half_even()
  if k < -14.0 { return F16.from_f32(0.0) }
  if k > 16.0 { return F16.from_f32(F32.infinity()) }

  r = to_half(x - to_half(k * to_half(ln_2)))
  var series = to_half(1.0 / 6.0)
  for coefficient in [F32(0.5), 1.0, 1.0] { series = to_half(coefficient + to_half(r * series)) }
  F16.from_f32(series.ldexp(k.to_int() else panic("k is from -14 to 16")))
}

// A float's bits are nearly its logarithm, scaled and shifted. Taking off 44 centers the error.
fn exp_bits(input: F16) -> F16 {
  bits = (input.to_f32() * (1024.0 * log2_e) + (15.0 * 1024.0 - 44.0)).to_int_clamped(0, 0x7c00)
  F16.from_bits(u16(bits))
}

fn rsqrt_single(input: F16) -> F16 {
  x = input.to_f32()
  if x.is_nan() or x < 0.0 { return F16.from_f32(F32.nan()) }
  if x == 0.0 { return F16.from_f32(F32.infinity().copysign(x)) }
  if not x.is_finite() { return F16.from_f32(0.0) }

  var y = F32.from_bits(0x5f37_59df - (x.bits() >> 1))
  for _ in 0..3 { y *= 1.5 - 0.5 * x * y * y }
  F16.from_f32(y)
}

fn rsqrt_half(input: F16) -> F16 { F16.from_f32(1.0 / to_half(input.to_f32().sqrt())) }

fn rsqrt_bits(input: F16) -> F16 {
  x = input.to_f32()
  y = F16.from_bits(0x59ba -% (input.bits() >> 1)).to_f32()
  F16.from_f32(y * to_half(1.5 - to_half(0.5 * to_half(to_half(x * y) * y))))
}

fn sigmoid_single(input: F16) -> F16 { F16.from_f32(1.0 / (1.0 + exp_f32(-input.to_f32()))) }

fn sigmoid_half(input: F16) -> F16 {
  F16.from_f32(1.0 / to_half(1.0 + to_half(exp_f32(-input.to_f32()))))
}

fn sigmoid_hard(input: F16) -> F16 { F16.from_f32((input.to_f32() / 4.0 + 0.5).clamp(0.0, 1.0)) }
