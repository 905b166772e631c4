// A bad OUTPUT or FILE is refused before anything is converted, and neither save can be led to
// another folder or to the original.
import file_details
import io
import server/scenarios { CommandResult, read_file_bytes, run_command, write_file }
import ../main { failure, file_names, with_input }
import ./samples { one_tensor, packed, sample, singles }
import ./sweep { for_each_operation }

type Step = file | folder | locked | missing | circle | astray | too_long | dot | up | slash

// The ways in which a path to v1/cost can come to lead somewhere else.
type Diversion = links_switched | folder_moved | folder_remade | link_planted

fn point_links_at(folder: Path) {
  for link in ["latest", "link"] { io.remove("./{link}") }
  file_details.make_symlink(folder, "latest")
  file_details.make_symlink("{folder}/cost", "link")
}

fn divert(diversion: Diversion) {
  match diversion {
    :links_switched => point_links_at("v2")
    :folder_moved => io.rename("v1", "old")
    :folder_remade => io.remove_tree("v1")
    :link_planted => {
      io.remove("v1/cost")
      file_details.make_symlink("../v2/cost", "v1/cost")
    }
  }

  if not io.exists("v1") { write_file("v1/cost", "another model's") }
}

test "a report that can't be saved stops the run, before a refusal or a trial" with scenarios {
  (input, limit) = each((sample(), ""), (sample(), " --limit overflowed=0"), (List<u8>(), ""))
  (file, why) = each(
    ("missing/cost.txt", "no such file or folder"),
    ("docs", "it's a folder"),
    ("./in", "it would replace the original"),
    ("./out", "it would replace the copy"),
  )

  with_input(input, () => {
    io.make_folders("docs")
    expect run_command("in out --to f16 --report {file}{limit}")
      == failure(2, "the report can't be saved: {file}: {why}")
    expect file_names() == ["docs", "in"] and read_file_bytes("in") == input
  })
}

test "a report never replaces the original" with scenarios {
  input = packed([("w", :f32, singles([0.5]))])
  with_input(input, () => {
    expect run_command("in out --to f16 --report ./in")
      == failure(2, "the report can't be saved: ./in: it would replace the original")
    expect file_names() == ["in"] and read_file_bytes("in") == input
  })
}

test "the message names whichever of the output and the report is below a file" with scenarios {
  with_input(one_tensor(), () => {
    expect run_command("in in/out --to f16 --report cost")
      == failure(2, "in/out: it isn't a folder")
    expect run_command("in out --to f16 --report in/cost")
      == failure(2, "the report can't be saved: in/cost: it isn't a folder")
    expect run_command("cost /dev/null --to f16") == failure(2, "cost: no such file or folder")
  })
}

test "a good report changes no message, whatever the output" (steps: List<Step>) with scenarios {
  names = steps.first_items(2).map(step => match step {
    :too_long => "x".repeat(256)
    :dot => "."
    :up => "folder/.."
    :slash => "file/"
    else => step.name
  })

  with_input(one_tensor(), () => {
    for name in ["file", "earlier"] { write_file(name, "earlier") }
    io.make_folders("folder")
    file_details.make_folder("locked", 0)
    file_details.make_symlink("circle", "circle")
    file_details.make_symlink("file/out", "astray")
    output = if names.is_empty() { "out" } else { names.join("/") }
    for input in ["in", "absent"] {
      for report in ["cost", "earlier"] {
        command = "{input} {output} --to f16"
        expect run_command("{command} --report {report}") == run_command(command)
      }
    }
  })
}

test "switching the output's folder at any moment can't aim the copy at the original"
    with scenarios {
  with_input([], () => {
    write_file("v1/w", "earlier")
    write_file("v2/w", one_tensor())
    for_each_operation("v2/w latest/w --to f16", sweep => {
      point_links_at("v1")
      _ = sweep.run_disturbed(_ => point_links_at("v2"))
      expect read_file_bytes("v2/w") == one_tensor()
    })
  })
}

// The diversion comes before each file operation in turn, from the first at which the run can be
// seen to have begun.
test "a report is only ever saved in the folder that its path first led to" with scenarios {
  (file, diversion) = (each("v1/cost", "latest/cost", "link"), each(Diversion.all))
  with_input(one_tensor(), () => {
    stdout = run_command("in /dev/null --to f16").stdout
    var has_begun = false, exit_codes = List<Int>()
    for_each_operation("in out --to f16 --report {file}", sweep => {
      for folder in ["v1", "v2", "old"] { io.remove_tree("./{folder}") }
      write_file("v1/cost", "earlier")
      write_file("v2/cost", "another model's")
      point_links_at("v1")
      first_folder = io.Folder.open_to_read("v1")
      (result, diverted) = sweep.run_disturbed(_ => {
        is_due = has_begun or io.list_names("v1") != ["cost"]
        if is_due { divert(diversion) }
        is_due
      })

      has_begun = diverted else return
      if not has_begun { return }
      _ = exit_codes.push_unique(result.exit_code)
      expect io.list_names("v2") == ["cost"] and io.read_text("v2/cost") == "another model's"
      if diversion is :folder_moved | :folder_remade {
        expect io.list_names("v1") == ["cost"] and io.read_text("v1/cost") == "another model's"
      }

      if diversion is :links_switched | :folder_moved {
        expect result == CommandResult { stdout } and first_folder.read_text("cost") == stdout
      } else if result.exit_code == 3 {
        expect result.stdout == stdout and result.stderr.contains("the report couldn't be saved")
      }
    })

    expect has_begun and exit_codes.has(3) == (diversion is :folder_remade | :link_planted)
  })
}
