import ./model

fn expect_same_as_model(from: Precision, to: Precision, elements: [Int]) {
  var output = List.filled(elements.size * to.width, u8(0xaa))
  tally = convert_run(from, to, elements.size, model.data_of(from, elements), edit output)
  expect (output, tally) == model.converted(from, to, elements)
}

test "matches the model" (from: Precision, to: Precision, count: u8) {
  expect_same_as_model(from, to, List.filled_by(count % 40, _ => model.any_element(from)))
}

test "a NaN is written the same way in a pair as at an odd end" {
  expect_same_as_model(:f32, each(Precision.f16, Precision.bf16), [
    0x7f80_0001, 0xffff_ffff, 0x7fc0_0000,
  ])
}

test "the longest run, all in one category" {
  input = model.data_of(:f32, List.filled(max_count, 0x3f80_0001))
  var output = List.filled(2 * max_count, u8(0))
  expect convert_run(:f32, :f16, max_count, input, edit output)
    == Tally { rounded: max_count, largest_error: F32.epsilon() }
}

// No proof says that subtracting in f32 gives the exact error, so the model checks that it does.
test "every 16-bit element matches the model" {
  (from, to) = (each(Precision.f16, Precision.bf16), each(Precision.all))
  for high in 0..0x100 {
    expect_same_as_model(from, to, List.filled_by(0x100, low => 0x100 * high + low))
  }
}
