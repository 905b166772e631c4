// The report is printed, and with --report it's saved whenever the copy is. Losing either form of
// it gives exit code 3.
import server/scenarios { CommandResult, read_file_bytes, run_command, start_command, write_file }
import ../main { failure, file_names, nothing_saved, reporting, with_input }
import ./samples { sample, two_tensors }

const unprinted = "tensorconv: the copy was saved, but the report couldn't be printed: "

test "the report is saved as it's printed" with scenarios {
  with_input(two_tensors(), () => {
    stdout = """
      tensor  from  to    elements  exact  rounded  overflowed  subnormal  flushed  largest error
      w       f32   bf16         3      2        1           0          0        0  0.00029104948
      m       f32   bf16         2      1        1           0          0        0        1755648
      total   -     -            5      3        2           0          0        0        1755648

      """
    expect run_command("in out --to bf16 --report cost.txt") == CommandResult { stdout }
    expect scenarios.read_file("cost.txt") == stdout
    expect run_command("cost.txt /dev/null --to f16")
      == failure(1, "cost.txt: it isn't a checkpoint, since it doesn't begin with TENSORS1")
  })
}

test "an earlier report is replaced, and the lines after the table are saved too" with scenarios {
  with_input(two_tensors(), () => {
    stdout = """
      tensor  from  to    elements  exact  rounded  overflowed  subnormal  flushed   largest error
      w       f32   f16          3      2        1           0          0        0  0.000046908855
      m       f32   bf16         2      1        1           0          0        0         1755648
      total   -     -            5      3        2           0          0        0         1755648
      m: f16 is over overflowed=0
      size: 120 bytes before, 110 after

      """
    write_file("docs/cost.txt", "an earlier report\n".repeat(each(1, 100)))
    expect run_command("in out --to f16,bf16 --limit overflowed=0 --report docs/cost.txt")
      == CommandResult { stdout }
    expect scenarios.read_file("docs/cost.txt") == stdout
  })
}

test "the report is saved for an output of /dev/null, and has no warning" with scenarios {
  with_input(two_tensors(), () => {
    stdout = """
      tensor  from  to   elements  exact  rounded  overflowed  subnormal  flushed   largest error
      w       f32   f16         3      2        1           0          0        0  0.000046908855
      m       f32   f32         2      2        0           0          0        0               0
      total   -     -           5      4        1           0          0        0  0.000046908855

      """
    (rule, stderr) =
      each(("", ""), (" --set x=f16", "tensorconv: warning: --set x=f16 applied to no tensor\n"))
    expect run_command("in /dev/null --report cost.txt --set w=f16{rule}")
      == CommandResult { stdout, stderr }
    expect scenarios.read_file("cost.txt") == stdout
  })
}

test "the report may be dropped in /dev/null" with scenarios {
  with_input(sample(), () => {
    command = "in {each("out", "/dev/null")} --to f16"
    expect run_command("{command} --report /dev/null") == run_command(command)
  })
}

test "when nothing fits, the report is printed and not saved" with scenarios {
  with_input(two_tensors(), () => {
    write_file("old.txt", "earlier")
    file = each("cost.txt", "old.txt")
    expect run_command("in out --to f16 --limit overflowed=0 --report {file}") == nothing_saved("""
      tensor  from  to   elements  exact  rounded  overflowed  subnormal  flushed   largest error
      w       f32   f16         3      2        1           0          0        0  0.000046908855
      m       f32   f16         2      1        0           1          0        0        Infinity
      total   -     -           5      3        1           1          0        0        Infinity
      m: f16 is over overflowed=0

      """)
    expect file_names() == ["in", "old.txt"] and scenarios.read_file("old.txt") == "earlier"
  })
}

test "a run that fails leaves the report as it was" with scenarios {
  with_input(sample(), () => {
    write_file("damaged", sample()[..40])
    write_file("old.txt", "earlier")
    command = "{each("damaged out", "missing out", "in missing/out", "in in")} --to f16"
    result = run_command("{command} --report {each("cost.txt", "old.txt")}")
    expect result.exit_code != 0 and result == run_command(command)
    expect file_names() == ["damaged", "in", "old.txt"]
    expect scenarios.read_file("old.txt") == "earlier"
  })
}

test "a report that nobody could read has its own exit code" with scenarios {
  with_input(sample(), () => {
    process = start_command("in out --to f16")
    process.close_output()
    expect process.wait_for_exit(1m) == 3
    expect read_file_bytes("out") is not none
  })
}

test "a report that can't be printed is still saved" with scenarios {
  with_input(sample(), () => {
    process = start_command("in out --to f16 --report cost.txt")
    process.close_output()
    expect process.wait_for_exit(1m) == 3
    expect process.stderr().starts_with(unprinted)
    expect scenarios.read_file("cost.txt") == run_command("in /dev/null --to f16").stdout
  })
}

test "a report that can't be saved is still printed, and each loss is named" with scenarios {
  with_input(sample(), () => {
    stdout = run_command("in expected --to f16").stdout
    write_file("cost.txt", "earlier")
    scenarios.main_host().edit_disk(disk => { disk.free_bytes = sample().size })
    unsaved = "tensorconv: the copy was saved, but the report couldn't be saved: cost.txt: the disk is full\n"
    if each(true, false) {
      expect run_command(reporting) == CommandResult { exit_code: 3, stdout, stderr: unsaved }
    } else {
      process = start_command(reporting)
      process.close_output()
      expect process.wait_for_exit(1m) == 3
      expect process.stderr().starts_with("{unsaved}{unprinted}")
    }

    expect read_file_bytes("out") == read_file_bytes("expected")
    expect scenarios.read_file("cost.txt") == "earlier"
    expect file_names() == ["cost.txt", "expected", "in", "out"]
  })
}
