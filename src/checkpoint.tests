test "a copy's data is in the header's order, with no gaps" {
  a = Tensor { name: "a", precision: :f16, shape: [3], offset: 10, byte_length: 6 }
  b = Tensor { name: "b", precision: :f16, shape: [2], offset: 1, byte_length: 4 }
  header = retyped(Header.check([a, b], 99), [:f32, :bf16])
  expect header.data_size == 16
  expect header.tensors == [
    Tensor { name: "a", precision: :f32, shape: [3], offset: 0, byte_length: 12 },
    Tensor { name: "b", precision: :bf16, shape: [2], offset: 12, byte_length: 4 },
  ]
}
