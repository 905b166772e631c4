// Ctrl-C, a kill, a power cut, a failing disk or a second run never leaves part of a copy or of a
// report.
import server/scenarios { check_all_or_nothing, check_concurrent, write_file }
import ../main { file_names, reporting, with_input }
import ./samples { sample }
import ./sweep { versions_left_by }

test "a kill, a power cut or a failing disk never leaves half a copy" with scenarios {
  with_input(sample(), () => {
    write_file("out", "earlier")
    check_all_or_nothing("in out --to f16")
  })
}

test "a kill, a power cut or a failing disk leaves no half copy after a trial" with scenarios {
  with_input(sample(), () => {
    write_file("out", "earlier")
    check_all_or_nothing("in out --to f16,bf16 --limit overflowed=0")
  })
}

test "a power cut never leaves part of a report" with scenarios {
  with_input(sample(), () => {
    write_file("cost.txt", "earlier")
    check_all_or_nothing("in /dev/null --to f16 --report cost.txt")
  })
}

test "Ctrl-C at any moment leaves both new files or neither" with scenarios {
  with_input([], () => {
    expect versions_left_by(process => process.signal(:int))
      == ["exit 130: earlier copy, earlier report", "exit 130: new copy, new report"]
    expect file_names() == ["cost.txt", "in", "out"]
  })
}

test "a kill at any moment leaves no part of a report, and none without its copy" with scenarios {
  with_input([], () => {
    expect versions_left_by(process => process.signal(:kill)) == [
      "exit 137: earlier copy, earlier report",
      "exit 137: new copy, earlier report",
      "exit 137: new copy, new report",
    ]
  })
}

// A save fails with its new file in place if the last step, which syncs its folder, fails.
test "the exit code says which save a failing disk stopped" with scenarios {
  with_input([], () => {
    versions =
      versions_left_by(_ => scenarios.main_host().edit_disk(disk => { disk.failing_calls = [0] }))
    expect versions == [
      "exit 0: new copy, new report",
      "exit 2: earlier copy, earlier report",
      "exit 2: new copy, earlier report",
      "exit 3: new copy, earlier report",
      "exit 3: new copy, new report",
    ]
  })
}

test "two runs with one output act as if one ran after the other" with scenarios {
  with_input(sample(), () => check_concurrent("in out --to f16", "in out --to bf16"))
}

test "a run that saves nothing doesn't disturb another with the same output" with scenarios {
  with_input(sample(), () => {
    check_concurrent("in out --to f16 --limit overflowed=0", "in out --to bf16")
  })
}

test "two runs with one report act as if one ran after the other" with scenarios {
  with_input(sample(), () => {
    other = each("--to bf16", "--to f16 --limit overflowed=0")
    check_concurrent(reporting, "in other {other} --report cost.txt")
  })
}
