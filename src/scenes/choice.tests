// Which type each tensor gets from --to and --set, when there are no limits.
import server/scenarios { CommandResult, read_file_bytes, run_command }
import ../header { Tensor }
import ../main { with_input }
import ../model
import ./samples { file_of, inexact, packed, sample, singles, vector, weights }

test "converts by pattern, and copies the other tensors bit for bit" with scenarios {
  with_input(sample(), () => {
    result = run_command("in out --set w*=bf16 --set bias=f32")
    expect result.exit_code == 0
    expect result.stderr == "tensorconv: warning: --set bias=f32 applied to no tensor\n"
    expect read_file_bytes("out")
      == file_of(
        [vector("weight", :bf16, 0, 5), vector("norm", :bf16, 10, 2)],
        model.data_of(:bf16, [0x3f80, 0x4500, 0xc7c3, 0x3728, 0xb089, 0x3f80, 0xff81]),
      )
  })
}

test "a pattern overrides --to" with scenarios {
  with_input(sample(), () => {
    lines = run_command("in out --to f16 --set norm=f32").stdout.lines()
    expect lines[1].starts_with("weight  f32   f16") and lines[2].starts_with("norm    bf16  f32")
  })
}

test "the first pattern that matches the whole name wins" with scenarios {
  scalar = Tensor { ..vector("a12", :f32, 4, 1), shape: [] }
  tensors = [vector("a1", :f32, 0, 1), scalar, vector("c", :f32, 8, 1)]
  with_input(file_of(tensors, singles([inexact; 3])), () => {
    expect run_command("in out --set a?=f16 --set a*=bf16 --set a1=f32") == CommandResult {
      stdout: """
        tensor  from  to    elements  exact  rounded  overflowed  subnormal  flushed   largest error
        a1      f32   f16          1      0        1           0          0        0  0.000046908855
        a12     f32   bf16         1      0        1           0          0        0   0.00029104948
        c       f32   f32          1      1        0           0          0        0               0
        total   -     -            3      1        2           0          0        0   0.00029104948

        """,
      stderr: "tensorconv: warning: --set a1=f32 applied to no tensor\n",
    }
  })
}

test "keep copies a tensor bit for bit" with scenarios {
  with_input(sample(), () => {
    expect run_command("in out {each("--to keep", "--to f16 --set *=keep")}").exit_code == 0
    expect read_file_bytes("out") == sample()
  })
}

test "keep needs no limit, and shows the tensor's own type" with scenarios {
  q = model.data_of(:f16, [0x3c01, 0x7c00, 0x7e01])
  with_input(packed([("w", :f32, weights()), ("q", :f16, q)]), () => {
    expect run_command("in out --to keep --set w=bf16") == CommandResult {
      stdout: """
        tensor  from  to    elements  exact  rounded  overflowed  subnormal  flushed  largest error
        w       f32   bf16         4      2        2           0          0        0  0.00048828125
        q       f16   f16          3      3        0           0          0        0              0
        total   -     -            7      5        2           0          0        0  0.00048828125

        """,
    }
  })
}
