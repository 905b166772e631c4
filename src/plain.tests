test "one element of each category" {
  var input = List<u8>(), output = [u8(0); 10]
  for value in [F32(1.0), 2049.0, -1e5, 1e-5, -1e-9] { input.put_le32(value.bits()) }

  expect convert_each(:f32, :f16, 5, input, edit output) == Tally {
    exact: 1,
    rounded: 1,
    overflowed: 1,
    subnormal: 1,
    flushed: 1,
    largest_error: F32.infinity(),
  }

  expect output == [0x00, 0x3c, 0x00, 0x68, 0x00, 0xfc, 0xa8, 0x00, 0x00, 0x80]
}

test "a NaN doesn't hide the largest error" {
  var input = List<u8>(), output = [u8(0); 8]
  for value in [F32.nan(), 1026.0, F32.nan(), 257.0] { input.put_le32(value.bits()) }

  expect convert_each(:f32, :bf16, 4, input, edit output)
    == Tally { exact: 2, rounded: 2, largest_error: 2.0 }
}

test "no elements" {
  var output = List<u8>()
  expect convert_each(:f16, :f32, 0, [], edit output) == Tally {}
}
