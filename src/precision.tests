test "values that every type holds" {
  for (single, half_float, brain_float) in [
    (u32(0x0000_0000), u32(0x0000), u32(0x0000)),  // 0
    (0x8000_0000, 0x8000, 0x8000),                 // -0
    (0x3f80_0000, 0x3c00, 0x3f80),                 // 1
    (0xc020_0000, 0xc100, 0xc020),                 // -2.5
    (0x3380_0000, 0x0001, 0x3380),                 // 2^-24
    (0x7f80_0000, 0x7c00, 0x7f80),                 // infinity
    (0xff80_0000, 0xfc00, 0xff80),                 // -infinity
    (0x7fc0_0000, 0x7e00, 0x7fc0),                 // NaN
  ] {
    forms = [(Precision.f32, single), (Precision.f16, half_float), (Precision.bf16, brain_float)]
    for (from, before) in forms {
      for (to, after) in forms { expect convert(from, to, before) == after }
    }
  }
}

test "a tie goes to the even neighbor, and anything past it goes up" {
  expect convert(:f32, :f16, 0x3f80_1000) == 0x3c00
  expect convert(:f32, :f16, 0x3f80_1001) == 0x3c01
  expect convert(:f32, :f16, 0x3f80_3000) == 0x3c02
  expect convert(:f32, :bf16, 0x3f80_8000) == 0x3f80
  expect convert(:f32, :bf16, 0x3f80_8001) == 0x3f81
  expect convert(:f32, :bf16, 0x3f81_8000) == 0x3f82
  expect convert(:f16, :bf16, 0x3c04) == 0x3f80
  expect convert(:f16, :bf16, 0x3c0c) == 0x3f82
}

test "the ends of each range" {
  expect Precision.f16.encode(65_519.996) == 0x7bff
  expect Precision.f16.encode(65_520.0) == 0x7c00
  expect convert(:f32, :f16, 0x3300_0000) == 0  // Half of the smallest subnormal
  expect convert(:f32, :f16, 0xb300_0001) == 0x8001
  expect convert(:f32, :bf16, 0x7f7f_7fff) == 0x7f7f
  expect convert(:f32, :bf16, 0x7f7f_8000) == 0x7f80
  expect convert(:f32, :bf16, 0x0000_8000) == 0
  expect convert(:f32, :bf16, 0x0000_8001) == 1
}

test "a NaN whose payload is all in the dropped bits doesn't become an infinity" {
  expect convert(:f32, :f16, 0x7f80_0001) == 0x7e00
  expect convert(:f32, :bf16, 0xff80_0001) == 0x7fc0
}

test "each type's smallest normal number" {
  expect Precision.f32.smallest_normal == Precision.f32.decode(0x0080_0000)
  expect Precision.f16.smallest_normal == Precision.f16.decode(0x0400)
  expect Precision.bf16.smallest_normal == Precision.bf16.decode(0x0080)
}

test "widening and narrowing gives back every 16-bit value that isn't a NaN" {
  narrow = each(Precision.f16, Precision.bf16)
  for bits in u32(0)..0x1_0000 {
    if narrow.decode(bits).is_nan() { continue }
    expect convert(:f32, narrow, convert(narrow, :f32, bits)) == bits
  }
}
