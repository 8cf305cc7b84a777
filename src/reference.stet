// The functions that a kernel can approximate, and their true values in double precision.
import half { F16 }

pub type Function = exp | rsqrt | sigmoid

pub fn Function.reference(self, input: F16) -> F64 {
  x = F64(input.to_f32())
  match self {
    :exp => x.exp()
    :rsqrt => 1.0 / x.sqrt()
    :sigmoid => 1.0 / (1.0 + (-x).exp())
  }
}

// This has to round straight from the double. Going by way of an F32 would round twice.
pub fn Function.correctly_rounded(self, input: F16) -> F16 { F16.from_f64(@reference(input)) }
