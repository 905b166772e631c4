// The three element types, and the conversion of one element between them.
//
// An element is passed around as its bits, in the low end of a u32. Every value of every type is
// also an F32, so a conversion goes through one, and rounds only once.
import half { BF16, F16 }

type Width = Int where 2 <= it <= 4

// `width` is in bytes.
pub table Precision | width: Width | smallest_normal: F32 {
  f32               | 4            | 1.1754944e-38
  f16               | 2            | 6.1035156e-5
  bf16              | 2            | 1.1754944e-38
}

// Returns the bits of the element at this index in a tensor's data.
pub inline fn Precision.load(self, data: [u8], index: Size) -> u32 {
  require (index + 1) * @width <= data.size
  claim @width == 4 or result <= 0xffff

  if self is :f32 { data.load_le32(4 * index) } else { data.load_le16(2 * index) }
}

pub inline fn Precision.store(self, edit data: [u8], index: Size, bits: u32) {
  require (index + 1) * @width <= data.size, @width == 4 or bits <= 0xffff

  if self is :f32 {
    data.store_le32(4 * index, bits)
  } else {
    data.store_le16(2 * index, u16(bits))
  }
}

// Returns the value that an element stands for.
pub inline fn Precision.decode(self, bits: u32) -> F32 {
  require @width == 4 or bits <= 0xffff

  match self {
    :f32 => F32.from_bits(bits)
    :f16 => F16.from_bits(u16(bits)).to_f32()
    :bf16 => BF16.from_bits(u16(bits)).to_f32()
  }
}

// Returns the element that's nearest to the value. Every NaN gives the type's standard quiet NaN.
pub inline fn Precision.encode(self, value: F32) -> u32 {
  match self {
    :f32 => value.bits()
    :f16 => F16.from_f32(value).bits()
    :bf16 => BF16.from_f32(value).bits()
  }
}

pub inline fn convert(from: Precision, to: Precision, bits: u32) -> u32 {
  require from.width == 4 or bits <= 0xffff

  to.encode(from.decode(bits))
}
