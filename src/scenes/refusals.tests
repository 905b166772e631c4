// A damaged checkpoint is refused with exit code 1, and nothing is saved.
import server/scenarios { read_file_bytes, run_command, write_file }
import ../header { Tensor }
import ../main { failure, file_names, with_input }
import ./samples { file_of, sample, vector }

test "a refused checkpoint leaves the output as it was" with scenarios {
  (a, data) = (vector("a", :f32, 0, 2), [u8(0); 8])
  (input, message) = each(
    (
      file_of([Tensor { ..a, shape: [3] }], data),
      "the shape and type of tensor 'a' disagree with its byte length",
    ),
    (file_of([a, vector("b", :f16, 6, 1)], data), "tensors 'a' and 'b' overlap"),
    (file_of([a], data[..7]), "tensor 'a' runs past the end of the file"),
    (copy sample()[..40], "the file ends inside its header"),
    (List<u8>(), "it isn't a checkpoint, since it doesn't begin with TENSORS1"),
  )

  with_input(input, () => {
    write_file("out", "earlier")
    expect run_command("in out --to f16") == failure(1, "in: {message}")
    expect scenarios.read_file("out") == "earlier"
  })
}

test "one shared byte or one missing element is refused, and no file is created" with scenarios {
  (input, message) = each(
    (
      file_of([vector("a", :f32, 0, 2), vector("b", :f16, 7, 1)], [0; 9]),
      "tensors 'a' and 'b' overlap",
    ),
    (
      file_of([Tensor { ..vector("a", :f32, 0, 5), shape: [2, 3] }], [0; 24]),
      "the shape and type of tensor 'a' disagree with its byte length",
    ),
  )

  with_input(input, () => {
    expect run_command("in out --to f16") == failure(1, "in: {message}")
    expect file_names() == ["in"] and read_file_bytes("in") == input
  })
}

test "each damaged field of a header has its message" with scenarios {
  too_long = "an entry runs past the end of the header"
  (position, byte, message) = each(
    (8, u8(41), too_long),  // The size of the entries, which is 42
    (8, u8(43), too_long),
    (8, u8(80), "a tensor has the unknown element type 0"),
    (16, u8(35), too_long),  // The size of the name
    (24, u8(0xff), "a tensor's name isn't UTF-8"),
    (25, u8(4), "a tensor has the unknown element type 4"),
    (26, u8(2), too_long),  // The number of dimensions
  )

  var input = file_of([vector("w", :f32, 0, 16)], [0; 64])
  input[position] = byte
  with_input(input, () => {
    expect run_command("in out --to f16") == failure(1, "in: {message}")
  })
}

test "a name can't forge a line of a refusal" with scenarios {
  with_input(file_of([vector("a\nb\u{1b}", :f32, 0, 1)], []), () => {
    expect run_command("in out --to f16")
      == failure(1, `in: tensor 'a\x0ab\x1b' runs past the end of the file`)
  })
}

test "a damaged byte is converted or refused" (position: u16, byte: u8) with scenarios {
  var input = sample()
  input[Int(position) % input.size] = byte
  with_input(input, () => {
    exit_code = run_command("in out --to bf16").exit_code
    expect (exit_code, read_file_bytes("out") is none) is (0, false) | (1, true)
  })
}
