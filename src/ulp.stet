// Sorts half floats into classes, and measures the error between two of them in units in the last
// place (ulp). All of it works on the bits, so no rounding comes into a measurement.
import half { F16 }

part proofs/ulp

const sign_bit: u16 = 0x8000
const infinity_bits: u16 = 0x7c00
const smallest_normal_bits: u16 = 0x0400

pub type Class = zero | subnormal | normal | infinity | nan

// The two infinities are the farthest apart.
pub type Steps = Int where 0 <= it <= 2 * 0x7c00

// There's no distance between a NaN and a number, so that error is a case of its own.
pub type Error = ulps(Steps) | nan_mismatch

// The fields of a half float, as IEEE 754 gives them. Claims use these, and the code doesn't.
pub spec fn exponent_field(x: F16) -> Int { Int(x.bits()) / 1024 % 32 }
pub spec fn fraction_field(x: F16) -> Int { Int(x.bits()) % 1024 }
pub spec fn is_nan(x: F16) -> Bool { exponent_field(x) == 31 and fraction_field(x) != 0 }
pub spec fn is_infinite(x: F16) -> Bool { exponent_field(x) == 31 and fraction_field(x) == 0 }
pub spec fn is_zero(x: F16) -> Bool { exponent_field(x) == 0 and fraction_field(x) == 0 }
pub spec fn is_subnormal(x: F16) -> Bool { exponent_field(x) == 0 and fraction_field(x) != 0 }
pub spec fn is_normal(x: F16) -> Bool { 1 <= exponent_field(x) <= 30 }

// The number that x stands for, in units of 2^-24. For infinity the formula gives 65,536.
pub spec fn scaled_value(x: F16) -> Int {
  (exponent, fraction) = (exponent_field(x), fraction_field(x))
  size = if exponent == 0 { fraction } else { (1024 + fraction) << (exponent - 1) }
  if x.bits() >= 0x8000 { -size } else { size }
}

// Whether a pattern is a number above low and no higher than high. Zero counts once, as +0.
spec fn is_step(bits: Int, low: F16, high: F16) -> Bool {
  if bits < 0 or bits >= 65_536 or bits == 0x8000 { return false }
  x = F16.from_bits(u16(bits))
  not is_nan(x) and scaled_value(low) < scaled_value(x) <= scaled_value(high)
}

spec fn steps_up(low: F16, high: F16) -> Int {
  range_list(0, 65_536).count(bits => is_step(bits, low, high))
}

fn magnitude(x: F16) -> u16 { x.bits() & ~sign_bit }

pub fn class_of(x: F16) -> Class {
  claim (result == :zero) == is_zero(x)
  claim (result == :subnormal) == is_subnormal(x)
  claim (result == :normal) == is_normal(x)
  claim (result == :nan) == is_nan(x)

  bits = magnitude(x)
  if bits == 0 { return :zero }
  if bits < smallest_normal_bits { return :subnormal }
  if bits < infinity_bits { return :normal }
  if bits == infinity_bits { :infinity } else { :nan }
}

// Numbers the half floats in order. Both zeros are at 0, and infinity comes right after 65,504.
fn position(x: F16) -> Int {
  if (x.bits() & sign_bit) == 0 { Int(magnitude(x)) } else { -Int(magnitude(x)) }
}

// Counts the steps from the correctly rounded value to the one that a kernel returned.
pub fn error(returned: F16, expected: F16) -> Error {
  claim (result == :ulps(0))
    == (returned.bits() == expected.bits() or (is_nan(returned) and is_nan(expected)))
  claim (result == :nan_mismatch) == (is_nan(returned) != is_nan(expected))

  match (class_of(returned), class_of(expected)) {
    (:nan, :nan) => :ulps(0)
    (:nan, _) | (_, :nan) => :nan_mismatch
    // The zeros share a position, but only one of them is the correctly rounded value.
    (:zero, :zero) if returned != expected => :ulps(1)
    else => :ulps((position(returned) - position(expected)).abs())
  }
}

// The size of an error, found by going through all the half floats and comparing their values.
pub proof fn error_counts_the_values_between(low: F16, high: F16) {
  require not is_nan(low), not is_nan(high), scaled_value(low) < scaled_value(high)
  claim error(low, high) is :ulps(steps) and steps == steps_up(low, high)
  claim error(high, low) == error(low, high)

  positions_follow_values(low, high)
  steps_among_first(65_536, low, high)
}

// Different patterns have the same value only if they're the two zeros.
pub proof fn wrong_zero_is_one_step(a: F16, b: F16) {
  require not is_nan(a), not is_nan(b), scaled_value(a) == scaled_value(b), a != b
  claim scaled_value(a) == 0 and error(a, b) == :ulps(1)

  positions_follow_values(a, b)
  positions_follow_values(b, a)
}

// A NaN mismatch is worse than any number of steps.
pub fn Error.exceeds(self, other: Error) -> Bool {
  match (self, other) {
    (:ulps(steps), :ulps(other_steps)) => steps > other_steps
    (:nan_mismatch, :ulps(_)) => true
    (_, :nan_mismatch) => false
  }
}

pub proof fn errors_are_ordered_by_size(small: Steps, large: Steps) {
  claim Error.ulps(large).exceeds(:ulps(small)) == (large > small)
  claim Error.nan_mismatch.exceeds(:ulps(large))
  claim not Error.ulps(large).exceeds(:nan_mismatch)
  claim not Error.nan_mismatch.exceeds(:nan_mismatch)
}
