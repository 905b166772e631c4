// These tests run the real main on a simulated machine.
import file_details
import sim
import server/scenarios { CommandResult, read_file_bytes, run_command, write_file }
import ./scenes/samples { one_tensor, packed, sample, singles }
import ./scenes/sweep { for_each_operation }

// Plays the scene on a machine that has this file, named "in".
pub fn with_input(input: [u8], scene: fn()) {
  scenarios.run(main, autostart: false, files: [("in", input)], scene)
}

pub fn failure(exit_code: Int, message: Str) -> CommandResult {
  CommandResult { exit_code, stderr: "tensorconv: {message}\n" }
}

pub fn nothing_saved(stdout: Str) -> CommandResult {
  message = "nothing was saved, since a tensor is over a limit in every type of its list"
  CommandResult { ..failure(4, message), stdout }
}

// This has hidden files too. The simulated machine comes with a folder named data.
pub fn file_names() -> List<Text> { io.list_names(".").filter(name => name != "data") }

pub const reporting = "in out --to f16 --report cost.txt"

test "mistakes on the command line" with scenarios {
  with_input(sample(), () => {
    expect run_command("in ./in --to f16") == failure(2, "the copy would replace the original")
    expect run_command("missing out --to f16") == failure(2, "missing: no such file or folder")
    expect run_command("in out --to f8").exit_code == 2
    expect run_command("in out --set weight").exit_code == 2
    expect run_command("in out").exit_code == 2
    expect read_file_bytes("in") == sample() and read_file_bytes("out") is none
  })
}

test "a wrong limit is a mistake on the command line" with scenarios {
  with_input(sample(), () => {
    result = run_command("in out --to f16 --limit {each("flushed=1.5", "exact=1", "error=1e39")}")
    expect result.exit_code == 2 and result.stdout == "" and result.stderr.contains("--limit")
    expect run_command("in out --limit flushed=1").exit_code == 2
    expect read_file_bytes("out") is none
  })
}

test "a list of several types needs a limit" with scenarios {
  with_input(sample(), () => {
    options = each("--to f16,bf16", "--set weight=f16,keep", "--to f16 --set typo=f16,keep")
    expect run_command("in out {options}")
      == failure(2, "a list of several types needs a --limit (see --help)")
    expect read_file_bytes("out") is none
  })
}

test "a report that can't be saved stops the run, before a refusal or a trial" with scenarios {
  (input, limit) = each((sample(), ""), (sample(), " --limit overflowed=0"), (List<u8>(), ""))
  (file, why) = each(
    ("missing/cost.txt", "no such file or folder"),
    ("docs", "it's a folder"),
    ("./in", "it would replace the original"),
    ("./out", "it would replace the copy"),
  )

  with_input(input, () => {
    io.make_folders("docs")
    expect run_command("in out --to f16 --report {file}{limit}")
      == failure(2, "the report can't be saved: {file}: {why}")
    expect file_names() == ["docs", "in"] and read_file_bytes("in") == input
  })
}

test "a report never replaces the original" with scenarios {
  input = packed([("w", :f32, singles([0.5]))])
  with_input(input, () => {
    expect run_command("in out --to f16 --report ./in")
      == failure(2, "the report can't be saved: ./in: it would replace the original")
    expect file_names() == ["in"] and read_file_bytes("in") == input
  })
}

// The hidden files in which `out` and `cost` are written.
const unfinished_copy = ".out.19f79b1921bbcfff.saving~"
const unfinished_report = ".cost.0bef0691197c9f78.saving~"

test "a file with the name of an unfinished save is refused, and no file is touched"
    with scenarios {
  (command, name) = each(
    ("{unfinished_copy} out --limit rounded=0", "{unfinished_copy}"),
    ("{unfinished_report} out --report cost", "{unfinished_report}"),
    ("in {unfinished_report} --report cost", "{unfinished_report}"),
    ("in out --report {unfinished_copy}", "{unfinished_copy}"),
    ("link out --limit rounded=0", "link"),
  )

  with_input(one_tensor(), () => {
    for leftover in [unfinished_copy, unfinished_report] { write_file(leftover, one_tensor()) }
    file_details.make_symlink(system.any_path(unfinished_copy), "link")
    earlier = io.list(".")
    result = run_command("{command} --to bf16")
    expect io.list(".") == earlier
    expect result.exit_code == 2 and result.stdout == ""
    expect result.stderr.contains("{name}: ") and result.stderr.contains("rename")
  })
}

test "other names that begin with a dot work, and leftovers are cleared away" with scenarios {
  stdout = """
    tensor  from  to    elements  exact  rounded  overflowed  subnormal  flushed  largest error
    w       f32   bf16         3      2        1           0          0        0  0.00029104948
    total   -     -            3      2        1           0          0        0  0.00029104948

    """
  input = each(".in", ".in.saving~", ".partial-tree-of-in")
  with_input([], () => {
    for name in [input, unfinished_copy, unfinished_report] { write_file(name, one_tensor()) }
    for (output, report) in [(".out.saving", ".cost~"), ("out", "cost")] {
      expect run_command("{input} {output} --to bf16 --report {report}") == CommandResult { stdout }
    }

    expect file_names().filter(name => name != input)
      == [".cost~", ".out.saving", "cost", "in", "out"]
    expect read_file_bytes(input) == one_tensor()
  })
}

// Kills a run before each of its file operations, and returns the names that it may leave behind.
fn names_left_by_kills(command: Str) -> List<Text> {
  var names = List<Text>()
  for_each_operation(command, sweep => {
    _ = sweep.run_disturbed(process => process.signal(:kill))
    for name in file_names().filter(name => name != "in") {
      _ = names.push_unique(name)
      io.remove("./{name}")
    }
  })

  names
}

type Alias = itself | long_way | link | chain | hard_link

// Returns a path to the file with this name.
fn path_by(alias: Alias, name: Str) -> Text {
  match alias {
    :itself => return name
    :long_way => return "data/../{name}"
    :link => file_details.make_symlink(system.any_path(name), "alias")
    :chain => {
      file_details.make_symlink(system.any_path(name), "step")
      file_details.make_symlink("step", "alias")
    }
    :hard_link => file_details.make_hard_link("./{name}", "alias")
  }

  "alias"
}

type Role = input | output | report

test "no run loses a file of mine, whatever it's called" (role: Role, alias: Alias) with scenarios {
  with_input(one_tensor(), () => {
    ordinary = "in out --to bf16 --report cost"
    names = names_left_by_kills(ordinary)
    expect names.size == 4
    name = names[Sim.below(names.size)]
    write_file(name, one_tensor())
    path = path_by(alias, name)
    options = if Sim.below(2) == 0 { "--to bf16" } else { "--to bf16 --limit rounded=0" }
    result = run_command(match role {
      :input => "{path} out {options} --report cost"
      :output => "in {path} {options} --report cost"
      :report => "in out {options} --report {path}"
    })

    if role is :input or result.exit_code != 0 {
      expect io.read(system.any_path(path)) == one_tensor()
    } else {
      // What was saved is still there after other runs have cleared their leftovers away.
      expect run_command(ordinary).exit_code == 0
      expect io.stat(system.any_path(path)) is not none
    }

    expect read_file_bytes("in") == one_tensor()
  })
}

// The ways in which a path to v1/cost can come to lead somewhere else.
type Diversion = links_switched | folder_moved | folder_remade | link_planted

fn point_links_at(folder: Path) {
  for link in ["latest", "link"] { io.remove("./{link}") }
  file_details.make_symlink(folder, "latest")
  file_details.make_symlink("{folder}/cost", "link")
}

fn divert(diversion: Diversion) {
  match diversion {
    :links_switched => point_links_at("v2")
    :folder_moved => io.rename("v1", "old")
    :folder_remade => io.remove_tree("v1")
    :link_planted => {
      io.remove("v1/cost")
      file_details.make_symlink("../v2/cost", "v1/cost")
    }
  }

  if not io.exists("v1") { write_file("v1/cost", "another model's") }
}

// The diversion comes before each file operation in turn, from the first at which the run can be
// seen to have begun.
test "a report is only ever saved in the folder that its path first led to" with scenarios {
  (file, diversion) = (each("v1/cost", "latest/cost", "link"), each(Diversion.all))
  with_input(one_tensor(), () => {
    stdout = run_command("in /dev/null --to f16").stdout
    var has_begun = false, exit_codes = List<Int>()
    for_each_operation("in out --to f16 --report {file}", sweep => {
      for folder in ["v1", "v2", "old"] { io.remove_tree("./{folder}") }
      write_file("v1/cost", "earlier")
      write_file("v2/cost", "another model's")
      point_links_at("v1")
      first_folder = io.Folder.open_to_read("v1")
      (result, diverted) = sweep.run_disturbed(_ => {
        is_due = has_begun or io.list_names("v1") != ["cost"]
        if is_due { divert(diversion) }
        is_due
      })

      has_begun = diverted else return
      if not has_begun { return }
      _ = exit_codes.push_unique(result.exit_code)
      expect io.list_names("v2") == ["cost"] and io.read_text("v2/cost") == "another model's"
      if diversion is :folder_moved | :folder_remade {
        expect io.list_names("v1") == ["cost"] and io.read_text("v1/cost") == "another model's"
      }

      if diversion is :links_switched | :folder_moved {
        expect result == CommandResult { stdout } and first_folder.read_text("cost") == stdout
      } else if result.exit_code == 3 {
        expect result.stdout == stdout and result.stderr.contains("the report couldn't be saved")
      }
    })

    expect has_begun and exit_codes.has(3) == (diversion is :folder_remade | :link_planted)
  })
}

test "the message names whichever of the output and the report is below a file" with scenarios {
  with_input(one_tensor(), () => {
    expect run_command("in in/out --to f16 --report cost")
      == failure(2, "in/out: it isn't a folder")
    expect run_command("in out --to f16 --report in/cost")
      == failure(2, "the report can't be saved: in/cost: it isn't a folder")
    expect run_command("cost /dev/null --to f16") == failure(2, "cost: no such file or folder")
  })
}

type Step = file | folder | locked | missing | circle | astray | too_long | dot | up | slash

test "a good report changes no message, whatever the output" (steps: List<Step>) with scenarios {
  names = steps.first_items(2).map(step => match step {
    :too_long => "x".repeat(256)
    :dot => "."
    :up => "folder/.."
    :slash => "file/"
    else => step.name
  })

  with_input(one_tensor(), () => {
    for name in ["file", "earlier"] { write_file(name, "earlier") }
    io.make_folders("folder")
    file_details.make_folder("locked", 0)
    file_details.make_symlink("circle", "circle")
    file_details.make_symlink("file/out", "astray")
    output = if names.is_empty() { "out" } else { names.join("/") }
    for input in ["in", "absent"] {
      for report in ["cost", "earlier"] {
        command = "{input} {output} --to f16"
        expect run_command("{command} --report {report}") == run_command(command)
      }
    }
  })
}

test "switching the output's folder at any moment can't aim the copy at the original"
    with scenarios {
  with_input([], () => {
    write_file("v1/w", "earlier")
    write_file("v2/w", one_tensor())
    for_each_operation("v2/w latest/w --to f16", sweep => {
      point_links_at("v1")
      _ = sweep.run_disturbed(_ => point_links_at("v2"))
      expect read_file_bytes("v2/w") == one_tensor()
    })
  })
}
