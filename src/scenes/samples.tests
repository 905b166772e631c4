// Builds the checkpoints that the scenes convert.
import ../header { Tensor }
import ../layout
import ../model
import ../precision { Precision }

pub fn vector(name: Str, precision: Precision, offset: Int, count: Int) -> Tensor {
  Tensor {
    name,
    precision,
    shape: [u64(count)],
    offset: u64(offset),
    byte_length: u64(count * precision.width),
  }
}

pub fn file_of(tensors: [Tensor], data: [u8]) -> List<u8> { concat([layout.encode(tensors), data]) }

// Each tensor is a name, a type and its data.
pub fn packed(parts: [(Str, Precision, List<u8>)]) -> List<u8> {
  var tensors = List<Tensor>(), data = List<u8>()
  for (name, precision, bytes) in parts {
    tensors.push(vector(name, precision, data.size, bytes.size / precision.width))
    data.extend(bytes)
  }

  file_of(tensors, data)
}

// Returns the data of an f32 tensor with these values.
pub fn singles(values: [F32]) -> List<u8> {
  model.data_of(:f32, values.map(value => Int(value.bits())))
}

pub fn two_to_the(exponent: Int) -> F32 { F32(F64(1.0).ldexp(exponent)) }

// This is rounded in both of the 16-bit types.
pub const inexact: F32 = 0.1995098

// As half floats, only `inexact` is rounded. As bfloat16s, the second is too.
pub fn weights() -> List<u8> { singles([0.5, 0.5 + two_to_the(-11), inexact, 2.0]) }

// This overflows as half floats, and is rounded as bfloat16s.
pub fn mask() -> List<u8> { singles([0.0, 1e9]) }

pub fn one_tensor() -> List<u8> { packed([("w", :f32, singles([0.5, inexact, 2.0]))]) }

pub fn two_tensors() -> List<u8> {
  packed([("w", :f32, singles([0.5, inexact, 2.0])), ("m", :f32, mask())])
}

// "weight" has an element of each category as a half float, and "norm" is a bfloat16 1 and a NaN.
pub fn sample() -> List<u8> {
  packed([
    ("weight", :f32, singles([1.0, 2049.0, -1e5, 1e-5, -1e-9])),
    ("norm", :bf16, model.data_of(:bf16, [0x3f80, 0xff81])),
  ])
}
