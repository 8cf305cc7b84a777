// The built-in candidates. Most cut corners on purpose, as real kernels do, and finding out what
// that costs is the checker's job. To add one, give it a row in the table and an arm in `apply`.
import half { F16 }
import ./reference { Function }

pub table Kernel | function: Function | description: Str {
  exp_single     | :exp               | "a degree 4 polynomial, in single precision"
  exp_half       | :exp               | "a degree 3 polynomial, in half precision, that flushes tiny results"
  exp_bits       | :exp               | "Schraudolph's trick: one multiply-add makes the result's bits"
  rsqrt_single   | :rsqrt             | "a magic constant and three Newton steps, in single precision"
  rsqrt_half     | :rsqrt             | "a square root and a division, in half precision"
  rsqrt_bits     | :rsqrt             | "a magic constant and one Newton step, with no edge cases"
  sigmoid_single | :sigmoid           | "1 / (1 + exp(-x)), in single precision"
  sigmoid_half   | :sigmoid           | "1 / (1 + exp(-x)), in half precision"
  sigmoid_hard   | :sigmoid           | "the line x / 4 + 1 / 2, clamped between 0 and 1"
}

// The name as the command line spells it.
pub fn Kernel.title(self) -> Text { @name.replace("_", "-") }

pub fn Kernel.apply(self, input: F16) -> F16 {
  x = input.to_f32()
  F16.from_f32(match self {
    :exp_single => exp_single(x)
    :exp_half => exp_half(x)
    :exp_bits => exp_bits(x)
    :rsqrt_single => rsqrt_single(x)
    :rsqrt_half => 1.0 / to_half(x.sqrt())
    :rsqrt_bits => rsqrt_bits(x)
    :sigmoid_single => 1.0 / (1.0 + exp_single(-x))
    :sigmoid_half => 1.0 / to_half(1.0 + to_half(exp_single(-x)))
    :sigmoid_hard => (x / 4.0 + 0.5).clamp(0.0, 1.0)
  })
}

const ln_2: F32 = 0.6931472
const log2_e: F32 = 1.442695

// One F32 operation on half floats, followed by this, gives just what half-precision hardware does.
fn to_half(x: F32) -> F32 { F16.from_f32(x).to_f32() }

// Splits x into k ln 2 + r with a small r, so that exp(x) is 2^k exp(r).
fn exp_single(x: F32) -> F32 {
  if x.is_nan() { return x }

  // Beyond 20 either way, neither exp nor sigmoid changes as a half float.
  bounded = x.clamp(-20.0, 20.0)
  k = (bounded * log2_e).round_half_even()
  r = bounded - k * ln_2
  series = 1.0 + r * (1.0 + r * (1.0 / 2.0 + r * (1.0 / 6.0 + r * (1.0 / 24.0))))
  series.ldexp(k.to_int() else panic("x was bounded"))
}

fn exp_half(x: F32) -> F32 {
  if x.is_nan() { return x }

  k = to_half(x * to_half(log2_e)).round_half_even()
  if k < -14.0 { return 0.0 }
  if k > 16.0 { return F32.infinity() }

  r = to_half(x - to_half(k * to_half(ln_2)))
  var series = to_half(1.0 / 6.0)
  for coefficient in [F32(0.5), 1.0, 1.0] { series = to_half(coefficient + to_half(r * series)) }
  series.ldexp(k.to_int() else panic("k is from -14 to 16"))
}

// A float's bits are nearly its logarithm, scaled and shifted. Taking off 44 centers the error.
fn exp_bits(x: F32) -> F32 {
  bits = (x * (1024.0 * log2_e) + (15.0 * 1024.0 - 44.0)).to_int_clamped(0, 0x7c00)
  F16.from_bits(u16(bits)).to_f32()
}

fn rsqrt_single(x: F32) -> F32 {
  if x.is_nan() or x < 0.0 { return F32.nan() }
  if x == 0.0 { return F32.infinity().copysign(x) }
  if not x.is_finite() { return 0.0 }

  var y = F32.from_bits(0x5f37_59df - (x.bits() >> 1))
  for _ in 0..3 { y *= 1.5 - 0.5 * x * y * y }
  y
}

fn rsqrt_bits(x: F32) -> F32 {
  y = F16.from_bits(0x59ba -% (F16.from_f32(x).bits() >> 1)).to_f32()
  y * to_half(1.5 - to_half(0.5 * to_half(to_half(x * y) * y)))
}
