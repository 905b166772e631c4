// The format of a header, as README.md gives it. The program runs none of this.
import ./header { Tensor }

// All that comes before the data.
pub spec fn header_bytes(tensors: [Tensor]) -> [u8] {
  prefix_bytes(entries_bytes(tensors).size) + entries_bytes(tensors)
}

pub spec fn prefix_bytes(entries_size: Int) -> [u8] {
  "TENSORS1".bytes + number_bytes(entries_size)
}

pub spec fn entries_bytes(tensors: [Tensor]) -> [u8] { tensors.flat_map(entry_bytes) }

pub spec fn entry_bytes(tensor: Tensor) -> [u8] {
  code: u8 = match tensor.precision {
    :f32 => 1
    :f16 => 2
    :bf16 => 3
  }

  name_bytes(tensor.name)
    + [code]
    + shape_bytes(tensor.shape)
    + number_bytes(tensor.offset)
    + number_bytes(tensor.byte_length)
}

pub spec fn name_bytes(name: Str) -> [u8] { number_bytes(name.size) + name.bytes }

pub spec fn shape_bytes(shape: [u64]) -> [u8] {
  number_bytes(shape.size) + shape.flat_map(extent => number_bytes(extent))
}

pub spec fn number_bytes(number: Int) -> [u8] {
  opaque

  claim result.size == 8

  n = u64(number.floor_mod(1 << 64))
  [
    u8.wrap(n),
    u8.wrap(n >> 8),
    u8.wrap(n >> 16),
    u8.wrap(n >> 24),
    u8.wrap(n >> 32),
    u8.wrap(n >> 40),
    u8.wrap(n >> 48),
    u8.wrap(n >> 56),
  ]
}

pub proof fn size_of_numbers(numbers: [u64]) {
  claim numbers.flat_map(number => number_bytes(number)).size == 8 * numbers.size

  if not numbers.is_empty() { size_of_numbers(numbers[..numbers.size - 1]) }
}
