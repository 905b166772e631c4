// The bytes of a checkpoint's header. Every number is a little-endian u64, apart from the type.
//
//   8 bytes   "TENSORS1"
//   8 bytes   the size in bytes of all the entries
//   entries   one for each tensor
//   the rest  the data
//
// An entry has the size of the name, the name in UTF-8, one byte for the element type, the number
// of dimensions, each dimension, the offset from the start of the data, and the byte length.
must not panic

import cursor { Cursor }
import ./header { Tensor }
import ./precision { Precision }

const magic = "TENSORS1"
pub const prefix_size = 16

pub type Damage = not_a_checkpoint | truncated | entry_too_long | name_not_utf8 | unknown_type(u8)

Damage is Shown {
  fn text(self) -> Text {
    match self {
      :not_a_checkpoint => "it isn't a checkpoint, since it doesn't begin with {magic}"
      :truncated => "the file ends inside its header"
      :entry_too_long => "an entry runs past the end of the header"
      :name_not_utf8 => "a tensor's name isn't UTF-8"
      :unknown_type(code) => "a tensor has the unknown element type {code}"
    }
  }
}

table type_code(precision: Precision) -> u8 {
  :f32  => 1
  :f16  => 2
  :bf16 => 3
}

// Takes a file's first `prefix_size` bytes, or all of a shorter one, and returns its entries' size.
pub fn decode_prefix(prefix: [u8], file_size: Size) -> Size fails Damage {
  claim if succeeds { prefix_size + result <= file_size }

  if not prefix.starts_with(magic) { fail :not_a_checkpoint }
  size = prefix.le64(magic.size) else fail :truncated
  if file_size < prefix_size or size > file_size - prefix_size { fail :truncated }
  Int(size)
}

pub fn decode_entries(entries: [u8]) -> List<Tensor> fails Damage {
  var input = cursor.new(entries), tensors = List<Tensor>()
  while not input.is_at_end() {
    tensors.push(decode_entry(edit input) catch cursor.Error(_) { fail :entry_too_long })
  }

  tensors
}

fn decode_entry(edit input: Cursor) -> Tensor {
  name_size = Size.of(input.le64()) else fail Damage.entry_too_long
  name = input.bytes(name_size).utf8() else fail Damage.name_not_utf8
  code = input.u8()
  precision =
    Precision.all.first_where(each => type_code(each) == code) else fail Damage.unknown_type(code)

  // The shape grows only as it's read, so a false count can't use up memory.
  var shape = List<u64>()
  for _ in 0..input.le64() { shape.push(input.le64()) }
  offset = input.le64()
  byte_length = input.le64()
  Tensor { name, precision, shape, offset, byte_length }
}

// Returns all that comes before the data.
pub fn encode(tensors: [Tensor]) -> List<u8> {
  var entries = List<u8>()
  for tensor in tensors {
    entries.put_le64(u64(tensor.name.size))
    entries.extend(tensor.name)
    entries.push(type_code(tensor.precision))
    entries.put_le64(u64(tensor.shape.size))
    for extent in tensor.shape { entries.put_le64(extent) }
    entries.put_le64(tensor.offset)
    entries.put_le64(tensor.byte_length)
  }

  concat([magic, u64(entries.size).le_bytes(), entries])
}
