fn shaped(shape: [u64], byte_length: u64) -> Tensor {
  Tensor { name: "w", precision: :f32, shape, offset: 0, byte_length }
}

fn placed(name: Str, offset: u64, count: u64) -> Tensor {
  Tensor { name, precision: :f16, shape: [count], offset, byte_length: 2 * count }
}

fn is_accepted(tensors: [Tensor], data_size: Size) -> Bool {
  _ = Header.check(tensors, data_size) catch _ { return false }
  true
}

test "a byte length has to be the element count times the width" {
  expect is_accepted([shaped([2, 3], 24)], 99)
  expect is_accepted([shaped([], 4)], 99)
  expect Header.check([shaped([2, 3], each(u64(0), 12, 23, 25, 28))], 99) fails :wrong_length("w")
}

test "a shape whose product would wrap is refused, unless it also has a 0" {
  expect Header.check([shaped([1 << 32, 1 << 32], 0)], 99) fails :wrong_length(_)
  expect Header.check([shaped([(1 << 62) + 1], 4)], 99) fails :wrong_length(_)
  expect is_accepted([shaped([1 << 63, 1 << 63, 0], 0)], 0)
}

test "a tensor has to end inside the data" {
  expect is_accepted([placed("a", 2, 4)], 10)
  expect Header.check([placed("a", 3, 4)], 10) fails :outside_data("a")
  expect Header.check([placed("a", u64.max_value() - 1, 1)], 10) fails :outside_data("a")
}

test "tensors may touch and come in any order, but not overlap" {
  expect is_accepted([placed("a", 4, 2), placed("b", 0, 2), placed("empty", 5, 0)], 8)
  expect Header.check([placed("a", 3, 2), placed("b", 0, 2)], 8) fails :overlap("b", "a")
  expect Header.check(
    [placed("a", 0, 4), placed("empty", 1, 0), placed("c", 4, 1)],
    8,
  ) fails :overlap("a", "c")
}

test "a header is accepted exactly if no byte has two owners" (places: List<(u8, u8)>) {
  tensors = places.first_items(6).map(((offset, count)) => placed("t", offset % 32, count % 4))
  var owners = [0; 40]
  for tensor in tensors {
    for byte in tensor.offset..tensor.offset + tensor.byte_length { owners[Int(byte)] += 1 }
  }

  expect is_accepted(tensors, 40) == owners.all(count => count <= 1)
}
