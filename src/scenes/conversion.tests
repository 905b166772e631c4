// The copy has every tensor, rightly converted, and the report counts every element.
import sim
import server/scenarios { CommandResult, read_file_bytes, run_command }
import ../header { Tensor }
import ../main { with_input }
import ../model
import ../paired
import ../precision { Precision }
import ../report { Row }
import ../tally { Tally }
import ./samples { file_of, packed, sample, singles, two_to_the, vector }

test "converts every tensor, and reports each category" with scenarios {
  with_input(sample(), () => {
    expect run_command("in out --to f16") == CommandResult {
      stdout: """
        tensor  from  to   elements  exact  rounded  overflowed  subnormal  flushed  largest error
        weight  f32   f16         5      1        1           1          1        1       Infinity
        norm    bf16  f16         2      2        0           0          0        0              0
        total   -     -           7      3        1           1          1        1       Infinity

        """,
    }

    expect read_file_bytes("out")
      == file_of([vector("weight", :f16, 0, 5), vector("norm", :f16, 10, 2)], model.data_of(:f16, [
        0x3c00, 0x6800, 0xfc00, 0x00a8, 0x8000, 0x3c00, 0x7e00,
      ]))

    expect read_file_bytes("in") == sample()
  })
}

test "a tie goes to the even value, and an unchanged one can be newly subnormal" with scenarios {
  w = singles([0.5, 2049.0, 1e9, two_to_the(-15), two_to_the(-31)])
  with_input(packed([("w", :f32, w), ("t", :f32, singles([2049.0, 2051.0]))]), () => {
    expect run_command("in out --to f16") == CommandResult {
      stdout: """
        tensor  from  to   elements  exact  rounded  overflowed  subnormal  flushed  largest error
        w       f32   f16         5      1        1           1          1        1       Infinity
        t       f32   f16         2      0        2           0          0        0              1
        total   -     -           7      1        3           1          1        1       Infinity

        """,
    }

    expect read_file_bytes("out") == packed([
      ("w", :f16, model.data_of(:f16, [0x3800, 0x6800, 0x7c00, 0x0200, 0])),
      ("t", :f16, model.data_of(:f16, [0x6800, 0x6802])),  // 2048 and 2052
    ])
  })
}

// "h" has just over 1, the smallest subnormal, 61,408 and infinity. "b" has just over 0.5, and the
// largest finite bfloat16.
test "widening and then narrowing gives back the same file" with scenarios {
  input = file_of(
    [Tensor { ..vector("h", :f16, 0, 4), shape: [2, 2] }, vector("b", :bf16, 8, 2)],
    model.data_of(:f16, [0x3c01, 1, 0x7b7f, 0x7c00]) + model.data_of(:bf16, [0x3f01, 0x7f7f]),
  )

  with_input(input, () => {
    expect run_command("in wide --to f32") == CommandResult {
      stdout: """
        tensor  from  to   elements  exact  rounded  overflowed  subnormal  flushed  largest error
        h       f16   f32         4      4        0           0          0        0              0
        b       bf16  f32         2      2        0           0          0        0              0
        total   -     -           6      6        0           0          0        0              0

        """,
    }

    expect run_command("wide back --to f16 --set b=bf16") == CommandResult {
      stdout: """
        tensor  from  to    elements  exact  rounded  overflowed  subnormal  flushed  largest error
        h       f32   f16          4      3        0           0          1        0              0
        b       f32   bf16         2      2        0           0          0        0              0
        total   -     -            6      5        0           0          1        0              0

        """,
    }

    expect read_file_bytes("back") == input
  })
}

test "empty and repeated names, odd shapes and trailing bytes" with scenarios {
  scalar = Tensor { ..vector("", :f32, 0, 1), shape: [] }
  empty = Tensor { ..vector("", :f32, 2, 0), shape: [u64.max_value(), 0] }
  with_input(file_of([scalar, empty], [0, 0, 0x80, 0x3f, 0xee]), () => {
    expect run_command("in out --to f16").exit_code == 0
    expect read_file_bytes("out") == file_of(
      [Tensor { ..scalar, precision: :f16, byte_length: 2 }, Tensor { ..empty, precision: :f16 }],
      [0, 0x3c],
    )
  })
}

test "a checkpoint with no tensors" with scenarios {
  with_input(file_of([], []), () => {
    expect run_command("in out --to f16") == CommandResult { stdout: report.format_table([]) }
    expect read_file_bytes("out") == file_of([], [])
  })
}

// The data is in the opposite order to the header, and has gaps that leave it unaligned.
test "matches the model" (types: List<Precision>, to: Precision) with scenarios {
  contents =
    types.first_items(4).map(from => List.filled_by(Sim.below(8), _ => model.any_element(from)))
  var tensors = List<Tensor>(), data = List<u8>()
  for i, elements in reverse contents {
    data.grow_by(Sim.below(3), 0xee)
    tensors.insert(0, vector("t{i}", types[i], data.size, elements.size))
    data.extend(model.data_of(types[i], elements))
  }

  var new_tensors = List<Tensor>(), new_data = List<u8>(), rows = List<Row>()
  for i, elements in contents {
    (converted, tally) = model.converted(types[i], to, elements)
    new_tensors.push(vector("t{i}", to, new_data.size, elements.size))
    new_data.extend(if types[i] == to { model.data_of(to, elements) } else { converted })
    rows.push(Row { name: "t{i}", from: types[i], to, tally })
  }

  with_input(file_of(tensors, data), () => {
    expect run_command("in out --to {to.name}")
      == CommandResult { stdout: report.format_table(rows) }
    expect read_file_bytes("out") == file_of(new_tensors, new_data)
  })
}

test "a tensor that's longer than a run" with scenarios {
  count = paired.max_count + 1
  (before, after) = (List.filled(count - 2, 0x3f80_0000), List.filled(count - 2, 0x3c00))
  input = model.data_of(:f32, [0x4500_1000] + before + [0x4000_0001])  // 2049, and just over 2
  with_input(file_of([vector("w", :f32, 0, count)], input), () => {
    tally = Tally { exact: count - 2, rounded: 2, largest_error: 1.0 }
    expect run_command("in out --to f16").stdout
      == report.format_table([Row { name: "w", from: :f32, to: :f16, tally }])
    expect read_file_bytes("out")
      == file_of([vector("w", :f16, 0, count)], model.data_of(:f16, [0x6800] + after + [0x4000]))
  })
}

// A tensor of two runs and a part, with another after it. Its elements repeat every 7, so a run
// that's read from the wrong place differs, and one of them is a NaN with a payload.
test "a tensor of several runs matches the model, for each pair of types" with scenarios {
  (from, to) = (each(Precision.all), each(Precision.all))
  cycle = model.varied_elements(from)
  repeats = 2 * paired.max_count / cycle.size + 1
  count = repeats * cycle.size

  (converted, once) = model.converted(from, to, cycle)
  old_cycle = model.data_of(from, cycle)
  new_cycle = if from == to { copy old_cycle } else { converted }
  tally = Tally {
    exact: repeats * once.exact,
    rounded: repeats * once.rounded,
    overflowed: repeats * once.overflowed,
    subnormal: repeats * once.subnormal,
    flushed: repeats * once.flushed,
    largest_error: once.largest_error,
  }

  input = file_of(
    [vector("long", from, 0, count), vector("next", from, count * from.width, cycle.size)],
    List.filled(repeats + 1, old_cycle).join([]),
  )

  expected = file_of(
    [vector("long", to, 0, count), vector("next", to, count * to.width, cycle.size)],
    List.filled(repeats + 1, new_cycle).join([]),
  )

  with_input(input, () => {
    rows = [Row { name: "long", from, to, tally }, Row { name: "next", from, to, tally: once }]
    expect run_command("in out --to {to.name}")
      == CommandResult { stdout: report.format_table(rows) }
    expect read_file_bytes("out") == expected
  })
}

test "the largest error is reported whichever run it's in" with scenarios {
  count = 2 * paired.max_count + 1
  var data = List.filled(4 * count, u8(0))
  for run in 0..3 {
    data.store_le32(4 * run * paired.max_count, F32(1024.25).bits())
  }

  data.store_le32(4 * each(0..3) * paired.max_count, F32(2049.0).bits())
  with_input(file_of([vector("w", :f32, 0, count)], data), () => {
    tally = Tally { exact: count - 3, rounded: 3, largest_error: 1.0 }
    expect run_command("in out --to f16").stdout
      == report.format_table([Row { name: "w", from: :f32, to: :f16, tally }])
  })
}
