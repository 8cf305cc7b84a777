// What a kernel returned for every one of the 65,536 inputs.
import half { F16 }
import ./kernels { Kernel }
import ./measurement { Measurement }
import ./reference { Function }

pub const pattern_count = 65_536

// The bits of each result, indexed by the bits of its input.
pub type Results = List<u16> where it.size == pattern_count

pub data Sweep { kernel: Text, function: Function, results: Results }

pub fn Sweep.of(kernel: Kernel) -> Sweep {
  claim result.function == kernel.function
  claim every bits in 0..65_536 {
    result.results[bits] == kernel.apply(F16.from_bits(u16(bits))).bits()
  }

  results = List.filled_by(pattern_count, bits => kernel.apply(F16.from_bits(u16(bits))).bits())
  Sweep { kernel: kernel.title(), function: kernel.function, results }
}

// Sets each result beside its correctly rounded value.
pub fn Sweep.measurements(self) -> List<Measurement> {
  claim result.size == 65_536
  claim every bits, each in result {
    each.input.bits() == bits
      and each.expected == @function.correctly_rounded(each.input)
      and each.returned.bits() == @results[bits]
  }

  List.filled_by(pattern_count, bits => {
    input = F16.from_bits(u16(bits))
    expected = @function.correctly_rounded(input)
    Measurement { input, expected, returned: F16.from_bits(@results[bits]) }
  })
}
