// A scene runs the real main on a simulated machine. This file has the helpers that all the scenes
// share, and the tests of the command line. Each other rule has its tests in a file in scenes/.
import server/scenarios { CommandResult, read_file_bytes, run_command }
import ./scenes/samples { sample }

// Plays the scene on a machine that has this file, named "in".
pub fn with_input(input: [u8], scene: fn()) {
  scenarios.run(main, autostart: false, files: [("in", input)], scene)
}

pub fn failure(exit_code: Int, message: Str) -> CommandResult {
  CommandResult { exit_code, stderr: "tensorconv: {message}\n" }
}

pub fn nothing_saved(stdout: Str) -> CommandResult {
  message = "nothing was saved, since a tensor is over a limit in every type of its list"
  CommandResult { ..failure(4, message), stdout }
}

// This has hidden files too. The simulated machine comes with a folder named data.
pub fn file_names() -> List<Text> { io.list_names(".").filter(name => name != "data") }

pub const reporting = "in out --to f16 --report cost.txt"

test "mistakes on the command line" with scenarios {
  with_input(sample(), () => {
    expect run_command("in ./in --to f16") == failure(2, "the copy would replace the original")
    expect run_command("missing out --to f16") == failure(2, "missing: no such file or folder")
    expect run_command("in out --to f8").exit_code == 2
    expect run_command("in out --set weight").exit_code == 2
    expect run_command("in out").exit_code == 2
    expect read_file_bytes("in") == sample() and read_file_bytes("out") is none
  })
}

test "a wrong limit is a mistake on the command line" with scenarios {
  with_input(sample(), () => {
    result = run_command("in out --to f16 --limit {each("flushed=1.5", "exact=1", "error=1e39")}")
    expect result.exit_code == 2 and result.stdout == "" and result.stderr.contains("--limit")
    expect run_command("in out --limit flushed=1").exit_code == 2
    expect read_file_bytes("out") is none
  })
}

test "a list of several types needs a limit" with scenarios {
  with_input(sample(), () => {
    options = each("--to f16,bf16", "--set weight=f16,keep", "--to f16 --set typo=f16,keep")
    expect run_command("in out {options}")
      == failure(2, "a list of several types needs a --limit (see --help)")
    expect read_file_bytes("out") is none
  })
}
