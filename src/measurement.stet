// What a kernel returned for one input, and the section of the report that it belongs in.
import half { F16 }
import ./ulp

pub type Section = normal | zeros | subnormals | infinities | nans | overflow

pub data Measurement { input: F16, expected: F16, returned: F16 }

pub fn Measurement.error(self) -> ulp.Error {
  // A report's claims are all in terms of this, so it has to measure the right pair.
  claim result == ulp.error(@returned, @expected)

  ulp.error(@returned, @expected)
}

// What was returned plays no part, so an input is in the same section for all of a function's
// kernels.
pub fn Measurement.section(self) -> Section {
  // No edge case is counted as normal, and nothing normal is counted as an edge case.
  claim (result == :normal) == (ulp.is_normal(@input) and ulp.is_normal(@expected))

  // A zero, an infinity or a NaN goes by the input. Any other input goes by its answer too.
  spec is_ordinary = ulp.is_normal(@input) or ulp.is_subnormal(@input)
  claim (result == :infinities) == ulp.is_infinite(@input)
  claim (result == :nans) == (ulp.is_nan(@input) or (is_ordinary and ulp.is_nan(@expected)))
  claim (result == :overflow) == (is_ordinary and ulp.is_infinite(@expected))
  claim (result == :zeros)
    == (ulp.is_zero(@input) or (ulp.is_normal(@input) and ulp.is_zero(@expected)))

  section_for(ulp.class_of(@input), ulp.class_of(@expected))
}

// No reference has a pole away from zero, so an infinity from any other number is an overflow.
table section_for(input: ulp.Class, expected: ulp.Class) -> Section {
  :nan       | _          => :nans
  :infinity  | _          => :infinities
  :zero      | _          => :zeros
  _          | :nan       => :nans
  _          | :infinity  => :overflow
  :subnormal | _          => :subnormals
  :normal    | :subnormal => :subnormals
  :normal    | :zero      => :zeros
  :normal    | :normal    => :normal
}
