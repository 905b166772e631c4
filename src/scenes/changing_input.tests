// If the input changes during a run, nothing is saved.
import file_details
import io
import sim
import server/scenarios { CommandResult, read_file_bytes, run_command, write_file }
import ../main { failure, file_names, nothing_saved, reporting, with_input }
import ../model
import ./samples { inexact, one_tensor, packed, sample, singles }
import ./sweep { for_each_operation, versions_left_by }

// What another program can do to the input once it has opened it.
type Change = rewrite | grow | cut | put_time_back | chmod | link | rename | remove | replace

// Makes the changes in order, a second after whatever came before, so that they move the file's
// times. `contents` are what a rewrite or a replacement puts there, and are as long as the input.
fn change_input(changes: [Change], contents: [u8]) {
  scenarios.wait(1s)
  file = io.open_to_write("in")
  modified = file.stat().modified
  for i, change in changes {
    is_named = io.exists("in")
    match change {
      :rewrite => file.write_at(0, contents)
      :grow => file.add([0])
      :cut => file.resize(file.size() - 1)
      :put_time_back => {
        file_details.set_metadata(file, modified: modified)
        if is_named { file_details.set_times("in", modified, modified) }  // It may be a new file.
      }
      :chmod => file_details.set_metadata(file, mode: 0o600)
      :link => if is_named {
        file_details.make_hard_link("in", "./link {i} at {Clock.now()}")
      }
      :rename => if is_named { io.rename("in", "moved") }
      :remove => io.remove("in")
      :replace => io.save("in", contents)
    }
  }
}

// Tries the changes both as they are, and with the modification time put back after them.
fn with_either_time(changes: [Change]) -> List<Change> {
  changes + each<List<Change>>([], [:put_time_back])
}

// How a run ended, with its copy or with its exit code and messages.
type Ending = saved(List<u8>) | failed(Int, Text)

fn failed_as(result: CommandResult) -> Ending { :failed(result.exit_code, result.stderr) }

fn change_noticed() -> Ending {
  failed_as(failure(2, "in: it has changed since it was read"))
}

// Changes the input before each file operation in turn. Returns how the runs ended, in that order
// and without neighboring repeats.
fn endings_if_input_changes(options: Str, input: [u8], change: fn()) -> List<Ending> {
  var endings = List<Ending>()
  for_each_operation("in out {options}", sweep => {
    write_file("in", input)
    write_file("out", "earlier")
    (result, changed) = sweep.run_disturbed(_ => change())
    if changed is none { return }
    output = read_file_bytes("out") else panic("the output exists")
    expect (output == "earlier".bytes) == (result.exit_code != 0)
    endings.push(if result.exit_code == 0 { :saved(output) } else { failed_as(result) })
  })

  endings.dedup()
  endings
}

test "an input that changes during the run is never mixed with the new one" with scenarios {
  ones = packed([("a", :f32, singles([1.0])), ("b", :f32, singles([1.0]))])
  twos = packed([("a", :f32, singles([2.0])), ("b", :f32, singles([2.0]))])
  of_ones = Ending.saved(packed([("a", :f16, [0, 0x3c]), ("b", :f16, [0, 0x3c])]))
  of_twos = Ending.saved(packed([("a", :f16, [0, 0x40]), ("b", :f16, [0, 0x40])]))
  refused = failed_as(failure(1, "in: tensor 'b' runs past the end of the file"))
  changes = with_either_time(each<List<Change>>([:rewrite], [:rewrite, :cut], [:replace]))
  with_input([], () => {
    expect endings_if_input_changes("--to f16", ones, () => change_input(changes, twos))
      == [if changes.has(:cut) { refused } else { of_twos }, change_noticed(), of_ones]
  })
}

test "a write isn't hidden by putting the time back and linking or removing the input"
    with scenarios {
  zeros = packed([("a", :f32, singles([0.0])), ("b", :f32, singles([0.0]))])
  twos = packed([("a", :f32, singles([2.0])), ("b", :f32, singles([2.0]))])
  mixed = packed([("a", :f16, [0, 0]), ("b", :f16, [0, 0x40])])
  changes: List<Change> = [:rewrite, :put_time_back, each(Change.link, Change.remove)]
  with_input([], () => {
    endings = endings_if_input_changes("--to f16", zeros, () => change_input(changes, twos))
    expect not endings.has(:saved(mixed))
  })
}

// The change comes before each file operation in turn. It's too early before the first, since the
// run hasn't begun, and it can only be too late once all of the copy has been written.
test "nothing is saved if anything touches the input" (first: Change, more: List<Change>)
    with scenarios {
  contents = if Sim.below(2) == 0 {
    one_tensor()
  } else {
    packed([("w", :f32, singles([0.5, inexact, 0.5]))])
  }

  with_input(one_tensor(), () => {
    command = "{reporting}{if Sim.below(2) == 0 { "" } else { " --limit overflowed=0" }}"
    expect run_command(command).exit_code == 0
    whole_copy = read_file_bytes("out")
    for_each_operation(command, first: 2, sweep => {
      for name in file_names() { io.remove("./{name}") }
      write_file("in", one_tensor())
      for name in ["out", "cost.txt"] { write_file(name, "earlier") }
      (result, is_in_time) = sweep.run_disturbed(_ => {
        change_input([first] + more.first_items(3), contents)
        file_names().all(name => read_file_bytes(name) != whole_copy)
      })

      if not (is_in_time else panic("the run ended before it wrote its copy")) {
        return sweep.stop()
      }

      expect result == failure(2, "in: it has changed since it was read")
        or (result == failure(2, "in: no such file or folder") and not io.exists("in"))
      expect scenarios.read_file("out") == "earlier"
        and scenarios.read_file("cost.txt") == "earlier"
    })
  })
}

test "an input that changes leaves the report as it was" with scenarios {
  with_input([], () => {
    expect versions_left_by(_ => change_input([:rewrite], sample()))
      == ["exit 0: new copy, new report", "exit 2: earlier copy, earlier report"]
  })
}

test "a change is reported, whether or not anything fitted" with scenarios {
  (small, large) = (packed([("w", :f32, singles([1.0]))]), packed([("w", :f32, singles([1e9]))]))
  (options, saved) = ("--to f16 --limit overflowed=0", packed([("w", :f16, [0, 0x3c])]))
  changes = with_either_time([:rewrite])
  with_input([], () => {
    expect endings_if_input_changes(options, small, () => change_input(changes, large))
      == [failed_as(nothing_saved("")), change_noticed(), :saved(saved)]
    expect endings_if_input_changes(options, large, () => change_input(changes, small))
      == [:saved(saved), change_noticed()]
  })
}

// The new contents have either a larger error, or the same one beside a smaller magnitude.
test "a change that moves no time can't put a saved tensor over a limit" with scenarios {
  input = packed([("w", :f32, singles([2049.0, 8192.0]))])
  changed = packed([("w", :f32, singles(each([4098.0, 8192.0], [2049.0, 1.0])))])
  with_input([], () => {
    endings = endings_if_input_changes("--to f16 --limit error=0.02%", input, () => {
      scenarios.wait(1s)
      scenarios.main_host().edit_disk(disk => { disk.files["in"] = changed })
    })

    saved = packed([("w", :f16, model.data_of(:f16, [0x6800, 0x7000]))])
    expect endings == [failed_as(nothing_saved("")), change_noticed(), :saved(saved)]
  })
}
