// What a kernel returned for every one of the 65,536 inputs.
import half { F16 }
import json { Json }
import ./kernels { Kernel }
import ./measurement { Measurement }
import ./reference { Function }

pub const pattern_count = 65_536

// The bits of each result, indexed by the bits of its input.
pub type Results = List<u16> where it.size == pattern_count, "must have 65,536 entries"

// This is what a saved report holds, since all of the report follows from it. The kernel is only a
// name, so that a report outlives the code that made it.
pub data Sweep { kernel: Text, function: Function, results: Results }

Sweep is Json { is_saved = true }

pub fn Sweep.of(kernel: Kernel) -> Sweep {
  claim result.function == kernel.function
  claim every bits in 0..65_536 {
    result.results[bits] == kernel.apply(F16.from_bits(u16(bits))).bits()
  }

  results = List.filled_by(pattern_count, bits => kernel.apply(F16.from_bits(u16(bits))).bits())
  Sweep { kernel: kernel.title(), function: kernel.function, results }
}

// What a sweep says of one input. The claims on reports and comparisons are in these terms.
pub spec fn Sweep.at(self, bits: Int) -> Measurement {
  opaque
  input = F16.from_bits(u16.wrap(bits))
  returned = F16.from_bits(@results[input.bits()])
  Measurement { input, expected: @function.correctly_rounded(input), returned }
}

// Sets each result beside its correctly rounded value.
pub fn Sweep.measurements(self) -> List<Measurement> {
  claim result.size == 65_536
  claim every bits, each in result {
    each.input.bits() == bits
      and each.expected == @function.correctly_rounded(each.input)
      and each.returned.bits() == @results[bits]
  }

  claim every bits, each in result { each == @at(bits) }

  List.filled_by(pattern_count, bits => {
    input = F16.from_bits(u16(bits))
    expected = @function.correctly_rounded(input)
    Measurement { input, expected, returned: F16.from_bits(@results[bits]) }
  })
}

pub fn Sweep.encode(self) -> Text {
  claim json.try_decode<Sweep>(result) == self
  claim Sweep.decode(result) == self

  json.encode(self)
}

pub fn Sweep.decode(saved: [u8]) -> Sweep { json.decode_saved<Sweep>(saved) }
