import codec

// One bf16 tensor named "ab", of shape 2 x 3, at offset 5.
fn sample() -> List<u8> {
  fields = [
    "54454e534f525331 3300000000000000",
    "0200000000000000 6162 03",
    "0200000000000000 0200000000000000 0300000000000000",
    "0500000000000000 0c00000000000000",
  ]

  codec.from_hex(fields.join("").replace(" ", "")) else panic("the sample is hex")
}

fn decode(file: [u8]) -> List<Tensor> {
  size = decode_prefix(file.first_items(prefix_size), file.size)
  decode_entries(file[prefix_size..prefix_size + size])
}

fn with_byte(position: Int, byte: u8) -> List<u8> {
  var file = sample()
  file[position] = byte
  file
}

test "the format, worked by hand" {
  tensor = Tensor { name: "ab", precision: :bf16, shape: [2, 3], offset: 5, byte_length: 12 }
  expect encode([tensor]) == sample()
  expect decode(sample()) == [tensor]
  expect decode(with_byte(26, 1))[0].precision == :f32
  expect decode(with_byte(26, 2))[0].precision == :f16
}

test "decoding undoes encoding" (tensors: List<Tensor>) {
  expect decode(encode(tensors)) == tensors
}

test "a header that's cut short anywhere is refused" {
  file = sample()
  for size in 0..magic.size { expect decode(file[..size]) fails :not_a_checkpoint }
  for size in magic.size..file.size { expect decode(file[..size]) fails :truncated }
  for size in 1..0x33 { expect decode(with_byte(8, u8(size))) fails :entry_too_long }
}

test "each damaged field is refused" {
  expect decode(with_byte(7, '2')) fails :not_a_checkpoint
  expect decode(with_byte(15, 0xff)) fails :truncated
  expect decode(with_byte(23, 0xff)) fails :entry_too_long
  expect decode(with_byte(24, 0xff)) fails :name_not_utf8
  expect decode(with_byte(26, 4)) fails :unknown_type(4)
  expect decode(with_byte(34, 0xff)) fails :entry_too_long
}
