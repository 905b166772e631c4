// A run clears away what a killed one left, and no file of the user's is lost that way.
import file_details
import io
import sim
import system
import server/scenarios { CommandResult, read_file_bytes, run_command, write_file }
import ../main { file_names, with_input }
import ./samples { one_tensor }
import ./sweep { for_each_operation }

// The hidden files in which `out` and `cost` are written.
const unfinished_copy = ".out.19f79b1921bbcfff.saving~"
const unfinished_report = ".cost.0bef0691197c9f78.saving~"

type Role = input | output | report

type Alias = itself | long_way | link | chain | hard_link

// Returns a path to the file with this name.
fn path_by(alias: Alias, name: Str) -> Text {
  match alias {
    :itself => return name
    :long_way => return "data/../{name}"
    :link => file_details.make_symlink(system.any_path(name), "alias")
    :chain => {
      file_details.make_symlink(system.any_path(name), "step")
      file_details.make_symlink("step", "alias")
    }
    :hard_link => file_details.make_hard_link("./{name}", "alias")
  }

  "alias"
}

// Kills a run before each of its file operations, and returns the names that it may leave behind.
fn names_left_by_kills(command: Str) -> List<Text> {
  var names = List<Text>()
  for_each_operation(command, sweep => {
    _ = sweep.run_disturbed(process => process.signal(:kill))
    for name in file_names().filter(name => name != "in") {
      _ = names.push_unique(name)
      io.remove("./{name}")
    }
  })

  names
}

test "a file with the name of an unfinished save is refused, and no file is touched"
    with scenarios {
  (command, name) = each(
    ("{unfinished_copy} out --limit rounded=0", "{unfinished_copy}"),
    ("{unfinished_report} out --report cost", "{unfinished_report}"),
    ("in {unfinished_report} --report cost", "{unfinished_report}"),
    ("in out --report {unfinished_copy}", "{unfinished_copy}"),
    ("link out --limit rounded=0", "link"),
  )

  with_input(one_tensor(), () => {
    for leftover in [unfinished_copy, unfinished_report] { write_file(leftover, one_tensor()) }
    file_details.make_symlink(system.any_path(unfinished_copy), "link")
    earlier = io.list(".")
    result = run_command("{command} --to bf16")
    expect io.list(".") == earlier
    expect result.exit_code == 2 and result.stdout == ""
    expect result.stderr.contains("{name}: ") and result.stderr.contains("rename")
  })
}

test "other names that begin with a dot work, and leftovers are cleared away" with scenarios {
  stdout = """
    tensor  from  to    elements  exact  rounded  overflowed  subnormal  flushed  largest error
    w       f32   bf16         3      2        1           0          0        0  0.00029104948
    total   -     -            3      2        1           0          0        0  0.00029104948

    """
  input = each(".in", ".in.saving~", ".partial-tree-of-in")
  with_input([], () => {
    for name in [input, unfinished_copy, unfinished_report] { write_file(name, one_tensor()) }
    for (output, report) in [(".out.saving", ".cost~"), ("out", "cost")] {
      expect run_command("{input} {output} --to bf16 --report {report}") == CommandResult { stdout }
    }

    expect file_names().filter(name => name != input)
      == [".cost~", ".out.saving", "cost", "in", "out"]
    expect read_file_bytes(input) == one_tensor()
  })
}

test "no run loses a file of mine, whatever it's called" (role: Role, alias: Alias) with scenarios {
  with_input(one_tensor(), () => {
    ordinary = "in out --to bf16 --report cost"
    names = names_left_by_kills(ordinary)
    expect names.size == 4
    name = names[Sim.below(names.size)]
    write_file(name, one_tensor())
    path = path_by(alias, name)
    options = if Sim.below(2) == 0 { "--to bf16" } else { "--to bf16 --limit rounded=0" }
    result = run_command(match role {
      :input => "{path} out {options} --report cost"
      :output => "in {path} {options} --report cost"
      :report => "in out {options} --report {path}"
    })

    if role is :input or result.exit_code != 0 {
      expect io.read(system.any_path(path)) == one_tensor()
    } else {
      // What was saved is still there after other runs have cleared their leftovers away.
      expect run_command(ordinary).exit_code == 0
      expect io.stat(system.any_path(path)) is not none
    }

    expect read_file_bytes("in") == one_tensor()
  })
}
