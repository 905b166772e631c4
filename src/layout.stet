// The bytes of a checkpoint's header. Every number is a little-endian u64, apart from the type.
//
//   8 bytes   "TENSORS1"
//   8 bytes   the size in bytes of all the entries
//   entries   one for each tensor
//   the rest  the data
//
// An entry has the size of the name, the name in UTF-8, one byte for the element type, the number
// of dimensions, each dimension, the offset from the start of the data, and the byte length.
must not panic

import cursor { Cursor }
import ./format {
  entries_bytes, entry_bytes, header_bytes, name_bytes, number_bytes, prefix_bytes, shape_bytes,
}
import ./header { Tensor }
import ./precision { Precision }

const magic = "TENSORS1"
pub const prefix_size = 16

pub type Damage = not_a_checkpoint | truncated | entry_too_long | name_not_utf8 | unknown_type(u8)

Damage is Shown {
  fn text(self) -> Text {
    match self {
      :not_a_checkpoint => "it isn't a checkpoint, since it doesn't begin with {magic}"
      :truncated => "the file ends inside its header"
      :entry_too_long => "an entry runs past the end of the header"
      :name_not_utf8 => "a tensor's name isn't UTF-8"
      :unknown_type(code) => "a tensor has the unknown element type {code}"
    }
  }
}

table type_code(precision: Precision) -> u8 {
  :f32  => 1
  :f16  => 2
  :bf16 => 3
}

// Each reader claims that it only accepts the format's bytes for what it returns, and that it
// accepts all of those.

// Takes a file's first `prefix_size` bytes, or all of a shorter one, and returns its entries' size.
pub fn decode_prefix(prefix: [u8], file_size: Size) -> Size fails Damage {
  claim if succeeds {
    prefix_size + result <= file_size and prefix_bytes(result).is_prefix_of(prefix)
  }

  claim every entries_size: Size {
    if prefix == prefix_bytes(entries_size) and prefix_size + entries_size <= file_size {
      succeeds and result == entries_size
    }
  }

  if not prefix.starts_with(magic) { fail :not_a_checkpoint }
  size = prefix.le64(magic.size) else fail :truncated
  if file_size < prefix_size or size > file_size - prefix_size { fail :truncated }
  Int(size)
}

pub fn decode_entries(entries: [u8]) -> List<Tensor> fails Damage {
  claim if succeeds { entries == entries_bytes(result) }
  claim every written: List<Tensor> {
    if entries == entries_bytes(written) { succeeds and result == written }
  }

  var input = cursor.new(entries), tensors = List<Tensor>()
  while not input.is_at_end() {
    invariant entries == entries_bytes(tensors) + input.rest
    invariant every written: List<Tensor> {
      if entries == entries_bytes(written) {
        tensors.is_prefix_of(written) and input.rest == entries_bytes(written[tensors.size..])
      }
    }

    tensors.push(decode_entry(edit input) catch cursor.Error(_) { fail :entry_too_long })
  }

  tensors
}

fn decode_entry(edit input: Cursor) -> Tensor {
  claim if succeeds { old input.rest == entry_bytes(result) + input.rest }
  claim every tensor: Tensor {
    if entry_bytes(tensor).is_prefix_of(old input.rest) { succeeds and result == tensor }
  }

  name = decode_name(edit input)
  precision = decode_type(input.u8())
  shape = decode_shape(edit input)
  offset = decode_number(edit input)
  byte_length = decode_number(edit input)
  Tensor { name, precision, shape, offset, byte_length }
}

fn decode_type(code: u8) -> Precision {
  Precision.all.first_where(each => type_code(each) == code) else fail Damage.unknown_type(code)
}

fn decode_name(edit input: Cursor) -> Text {
  claim if succeeds { old input.rest == name_bytes(result) + input.rest }
  claim every name: Text {
    if name_bytes(name).is_prefix_of(old input.rest) { succeeds and result == name }
  }

  size = Size.of(decode_number(edit input)) else fail Damage.entry_too_long
  input.bytes(size).utf8() else fail Damage.name_not_utf8
}

fn decode_shape(edit input: Cursor) -> List<u64> {
  claim if succeeds { old input.rest == shape_bytes(result) + input.rest }
  claim every written: List<u64> {
    if shape_bytes(written).is_prefix_of(old input.rest) { succeeds and result == written }
  }

  // The shape grows only as it's read, so a false count can't use up memory.
  var shape = List<u64>()
  count = decode_number(edit input)
  for i in 0..count {
    invariant old input.rest
      == number_bytes(count) + shape.flat_map(extent => number_bytes(extent)) + input.rest
    invariant every written: List<u64> {
      if shape_bytes(written).is_prefix_of(old input.rest) {
        count == written.size and shape == written[..i]
      }
    }

    shape.push(decode_number(edit input))
  }

  shape
}

fn decode_number(edit input: Cursor) -> u64 {
  claim if succeeds { old input.rest == number_bytes(result) + input.rest }
  claim every number: u64 {
    if number_bytes(number).is_prefix_of(old input.rest) { succeeds and result == number }
  }

  input.le64()
}

// An entry has two parts, which are its name and the rest. Each can be measured from its first
// `peek_size` bytes, or from all that are left if the entries have less `room` than that.
pub const peek_size = 9
const fixed_size = 25  // The type, the number of dimensions, the offset and the byte length

pub fn measure_name(start: [u8], room: Size) -> Size fails Damage {
  claim if succeeds { 0 < result <= room }
  claim every tensor: Tensor {
    if start == entry_bytes(tensor)[..peek_size] and entry_bytes(tensor).size <= room {
      succeeds and result == name_bytes(tensor.name).size
    }
  }

  name_size = start.le64(0) else fail :entry_too_long
  if name_size > room - 8 { fail :entry_too_long }
  8 + Int(name_size)
}

pub fn measure_rest(start: [u8], room: Size) -> Size fails Damage {
  claim if succeeds { 0 < result <= room }
  claim every tensor: Tensor {
    rest = entry_bytes(tensor)[name_bytes(tensor.name).size..]
    if start == rest[..peek_size] and rest.size <= room { succeeds and result == rest.size }
  }

  _ = decode_type(start.first() else fail :entry_too_long)
  rank = start.le64(1) else fail :entry_too_long
  prove every tensor: Tensor {
    rest = entry_bytes(tensor)[name_bytes(tensor.name).size..]
    rest.size == fixed_size + 8 * tensor.shape.size
      and rest[1..peek_size] == number_bytes(tensor.shape.size)
  } by {
    format.size_of_numbers(tensor.shape)
  }

  if room < fixed_size or rank > (room - fixed_size) / 8 { fail :entry_too_long }
  fixed_size + 8 * Int(rank)
}

// Returns all that comes before the data.
pub fn encode(tensors: [Tensor]) -> List<u8> {
  claim result == header_bytes(tensors)

  var entries = List<u8>()
  for i, tensor in tensors {
    invariant entries == entries_bytes(tensors[..i])

    put_entry(edit entries, tensor)
  }

  concat([magic, u64(entries.size).le_bytes(), entries])
}

fn put_entry(edit output: List<u8>, tensor: Tensor) {
  claim output == old output + entry_bytes(tensor)

  put_number(edit output, u64(tensor.name.size))
  output.extend(tensor.name)
  output.push(type_code(tensor.precision))
  put_shape(edit output, tensor.shape)
  put_number(edit output, tensor.offset)
  put_number(edit output, tensor.byte_length)
}

fn put_shape(edit output: List<u8>, shape: [u64]) {
  claim output == old output + shape_bytes(shape)

  put_number(edit output, u64(shape.size))
  for i, extent in shape {
    invariant output
      == old output + number_bytes(shape.size) + shape[..i].flat_map(each => number_bytes(each))

    put_number(edit output, extent)
  }
}

fn put_number(edit output: List<u8>, number: u64) {
  claim output == old output + number_bytes(number)

  output.put_le64(number)
}
