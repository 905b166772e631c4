// Each tensor gets the first of its types that's over no limit, and if one has none, nothing is
// saved.
import sim
import server/scenarios { CommandResult, read_file_bytes, run_command, start_command, write_file }
import ../header { Tensor }
import ../main { failure, nothing_saved, with_input }
import ../model
import ../paired
import ../precision { Precision }
import ./samples { file_of, mask, packed, sample, singles, two_to_the, vector, weights }

fn any_list() -> List<Text> {
  var words: List<Text> = ["f16", "bf16", "f32", "keep"]
  List.filled_by(1 + Sim.below(3), _ => words.remove(Sim.below(words.size)))
}

test "each tensor gets the first type that's over no limit" with scenarios {
  tiny = singles([two_to_the(-31), 1.5 * two_to_the(-31), two_to_the(-15), two_to_the(-7)])
  with_input(packed([("w", :f32, weights()), ("m", :f32, mask()), ("v", :f32, tiny)]), () => {
    command = "in out --to f16,bf16,keep --limit overflowed=0 --limit flushed=1%"
    expect run_command(command) == CommandResult {
      stdout: """
        tensor  from  to    elements  exact  rounded  overflowed  subnormal  flushed   largest error
        w       f32   f16          4      3        1           0          0        0  0.000046908855
        m       f32   bf16         2      1        1           0          0        0         1755648
        v       f32   bf16         4      4        0           0          0        0               0
        total   -     -           10      8        2           0          0        0         1755648
        m: f16 is over overflowed=0
        v: f16 is over flushed=1%
        size: 182 bytes before, 162 after

        """,
    }
  })
}

test "tensors of one name each get their own type" with scenarios {
  with_input(packed([("w", :f32, mask()), ("w", :f32, singles([1.0]))]), () => {
    expect run_command("in out --to f16,keep --limit overflowed=0").exit_code == 0
    expect read_file_bytes("out") == packed([("w", :f32, mask()), ("w", :f16, [0, 0x3c])])
  })
}

test "a cost that equals the amount isn't over it" with scenarios {
  a = singles([two_to_the(-31), 0.5, 0.5, 0.5])
  with_input(packed([("a", :f32, a), ("b", :f32, copy a[..12])]), () => {
    limits = "--limit flushed=1 --limit flushed=25% --limit flushed=33.333333%"
    expect run_command("in out --to f16,keep {limits}") == CommandResult {
      stdout: """
        tensor  from  to   elements  exact  rounded  overflowed  subnormal  flushed  largest error
        a       f32   f16         4      3        0           0          0        1   4.656613e-10
        b       f32   f32         3      3        0           0          0        0              0
        total   -     -           7      6        0           0          0        1   4.656613e-10
        b: f16 is over flushed=25%
        b: f16 is over flushed=33.333333%
        size: 128 bytes before, 120 after

        """,
    }
  })
}

test "a pasted error is met, and an empty tensor is over no limit" with scenarios {
  with_input(packed([("w", :f32, weights()), ("none", :f32, [])]), () => {
    command = "in /dev/null --to f16 --limit error=0.000046908855 --limit subnormal=0%"
    expect run_command(command) == CommandResult {
      stdout: """
        tensor  from  to   elements  exact  rounded  overflowed  subnormal  flushed   largest error
        w       f32   f16         4      3        1           0          0        0  0.000046908855
        none    f32   f16         0      0        0           0          0        0               0
        total   -     -           4      3        1           0          0        0  0.000046908855
        size: 119 bytes before, 111 after

        """,
    }
  })
}

test "a limit is on each tensor, and the input's size has its spare bytes" with scenarios {
  with_input(packed([("a", :f32, weights()), ("b", :f32, weights())]) + [0xee], () => {
    result = run_command("in out --to f16 --limit rounded=1")
    expect result.exit_code == 0 and result.stdout.ends_with("size: 133 bytes before, 116 after\n")
  })
}

// The error is 1, and the magnitude is 4096.
test "an error's share is of the largest magnitude, whichever run that's in" with scenarios {
  var data = List.filled(4 * (2 * paired.max_count + 1), u8(0))
  data.store_le32(4, F32(2049.0).bits())
  data.store_le32(4 * each(0..3) * paired.max_count, F32(-4096.0).bits())
  with_input(packed([("w", :f32, data)]), () => {
    expect run_command("in out --to f16 --limit error=0.024414%").exit_code == 4
    expect run_command("in out --to f16 --limit error=0.024415%").exit_code == 0
  })
}

test "an error's share leaves out infinities and NaNs" with scenarios {
  p = model.data_of(:f16, [0x3c01, 0x4000, 0x7c00])
  q = model.data_of(:f16, [0x3c01, 0x7c00, 0x7e01])
  with_input(packed([("p", :f16, p), ("q", :f16, q)]), () => {
    expect run_command("in out --to bf16,keep --limit error=0.05%") == CommandResult {
      stdout: """
        tensor  from  to    elements  exact  rounded  overflowed  subnormal  flushed  largest error
        p       f16   bf16         3      2        1           0          0        0   0.0009765625
        q       f16   f16          3      3        0           0          0        0              0
        total   -     -            6      5        1           0          0        0   0.0009765625
        q: bf16 is over error=0.05%
        size: 112 bytes before, 112 after

        """,
    }
  })
}

// The data is out of order and unaligned, and the empty tensor's offset is inside another tensor.
test "the input's size has its gaps, and the copy has none" with scenarios {
  input = file_of(
    [vector("x", :f32, 7, 1), vector("e", :f32, 8, 0), vector("y", :f32, 1, 1)],
    concat([".", singles([0.5]), "..", singles([2049.0]), "..."]),
  )

  with_input(input, () => {
    expect run_command("in out --to f16 --limit overflowed=0") == CommandResult {
      stdout: """
        tensor  from  to   elements  exact  rounded  overflowed  subnormal  flushed  largest error
        x       f32   f16         1      0        1           0          0        0              1
        e       f32   f16         0      0        0           0          0        0              0
        y       f32   f16         1      1        0           0          0        0              0
        total   -     -           2      1        1           0          0        0              1
        size: 156 bytes before, 146 after

        """,
    }

    expect read_file_bytes("out")
      == packed([("x", :f16, [0, 0x68]), ("e", :f16, []), ("y", :f16, [0, 0x38])])
  })
}

test "a tensor that's over a limit leaves the output as it was" with scenarios {
  with_input(sample(), () => {
    table = run_command("in /dev/null --to f16").stdout
    write_file("out", "earlier")
    expect run_command("in {each("out", "new", "/dev/null")} --to f16 --limit overflowed=0")
      == nothing_saved(table + "weight: f16 is over overflowed=0\n")
    expect scenarios.read_file("out") == "earlier" and read_file_bytes("new") is none
  })
}

test "a tensor that fits no type shows its last, and the rest are still reported" with scenarios {
  with_input(packed([("m", :f32, mask()), ("w", :f32, weights())]), () => {
    command = "in out --to f16,keep --set m*=f16,bf16 --limit error=0.001 --limit overflowed=0"
    expect run_command(command) == nothing_saved("""
      tensor  from  to    elements  exact  rounded  overflowed  subnormal  flushed   largest error
      m       f32   bf16         2      1        1           0          0        0         1755648
      w       f32   f16          4      3        1           0          0        0  0.000046908855
      total   -     -            6      4        2           0          0        0         1755648
      m: f16 is over error=0.001
      m: f16 is over overflowed=0
      m: bf16 is over error=0.001

      """)
    expect read_file_bytes("out") is none
  })
}

test "nothing fits, even if the report is lost" with scenarios {
  with_input(sample(), () => {
    process = start_command("in out --to f16 --limit overflowed=0")
    process.close_output()
    expect process.wait_for_exit(1m) == 4
    expect read_file_bytes("out") is none
  })
}

test "a limit doesn't change how a run goes wrong" with scenarios {
  with_input(sample(), () => {
    options = "--to f16 --limit overflowed=0"
    expect run_command("in missing/out {options}") == run_command("in missing/out --to f16")
    write_file("in", sample()[..sample().size - 1])
    expect run_command("in out {options}")
      == failure(1, "in: tensor 'norm' runs past the end of the file")
  })
}

test "limits give what naming the model's types would" (types: List<Precision>) with scenarios {
  limits = List.filled_by(1 + Sim.below(3), _ => model.any_limit())
  (first_list, other_list) = (any_list(), any_list())
  var tensors = List<Tensor>(), data = List<u8>(), named = "--to keep", lines = "", fits = true
  for i, from in types.first_items(4) {
    elements = List.filled_by(Sim.below(5), _ => model.any_element(from))
    tensors.push(vector("t{i}", from, data.size, elements.size))
    data.extend(model.data_of(from, elements))

    list = if i == 0 { first_list[..] } else { other_list[..] }
    for k, word in list {
      to = Precision.from_name(word) else from
      exceeded = limits.filter(limit => limit.is_exceeded(from, to, elements))
      for limit in exceeded { lines.add("t{i}: {to.name} is over {limit.typed()}\n") }
      if exceeded.is_empty() or k == list.size - 1 {
        named.add(" --set t{i}={to.name}")
        fits = fits and exceeded.is_empty()
        break
      }
    }
  }

  input = file_of(tensors, data)
  with_input(input, () => {
    table = run_command("in named {named}").stdout
    expected = read_file_bytes("named") else panic("it was saved")
    options = limits.map(limit => "--limit {limit.typed()}").join(" ")
    rule = if tensors.is_empty() { "" } else { "--set t0={first_list.join(",")}" }
    result = run_command("in out --to {other_list.join(",")} {options} {rule}".trim())
    if fits {
      sizes = "size: {input.size} bytes before, {expected.size} after\n"
      expect result == CommandResult { stdout: table + lines + sizes }
      expect read_file_bytes("out") == expected
    } else {
      expect result == nothing_saved(table + lines) and read_file_bytes("out") is none
    }
  })
}
