import ./model

fn largest(precision: Precision, elements: [Int]) -> F32 {
  largest_in_run(precision, elements.size, model.data_of(precision, elements))
}

test "matches the model" (precision: Precision, count: u8) {
  elements = List.filled_by(count % 40, _ => model.any_element(precision))
  expect F64(largest(precision, elements)) == model.largest_magnitude(precision, elements)
}

test "a negative number counts, and an infinity or a NaN doesn't" {
  expect largest(:f16, [0x3c00, 0xc000, 0x7c00, 0xfc00, 0x7e01]) == 2.0
  expect largest(:f16, [0x7c00, 0x7e01]) == 0.0
}
