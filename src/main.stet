// The command line, messages and exit codes.
import cli
import io
import sockets
import system
import ./checkpoint
import ./choice { Choice, Rule, Targets }
import ./copy_file
import ./header
import ./layout
import ./limit { Limit }
import ./report { Costs, Report, format_costs }
import ./report_file
import ./safety { ReportPlace }
import ./stamp
import ./unfinished { UnsafeName }

// The copy and the report are the only files that are ever written, and neither is the original.
claim never uses files except [files.read, copy_file.convert, safety.check_report, report_file.save]

claim before copy_file.convert(original, target, _, _, _) { safety.are_apart(original, target) }

// Beginning a save clears a leftover away, so the checkpoints' names are checked before either.
claim before safety.check_report(_, input, output) { safety.are_names_safe(input, output) }
claim before copy_file.convert(input, output, _, _, _) { safety.are_names_safe(input, output) }

// The input is watched from before anything is written.
claim before stamp.of(_) { safety.check_report never called }

claim before copy_file.convert(original, _, _, _, since) {
  last stamp.of(watched) returned taken and watched == original and taken == since
}

// A run that saves no copy leaves an earlier report as it was.
claim before report_file.save(_, _) { copy_file.convert returned _ }

// Copies a checkpoint with its tensors in another type, and reports what that cost.
data Options {
  input: cli.File,
  output: cli.File,
  // the type for each tensor that no --set matches: f32, f16, bf16 or keep. Of a list, such as
  // f16,bf16,keep, it gets the first that's over no limit
  to: Targets?,
  // the type or list for names that match, with * and ? as wildcards. The first match wins
  set: List<Rule>,
  // the most rounded, overflowed, subnormal or flushed elements, or error, that a tensor may have.
  // AMOUNT is a number or a percentage
  limit: List<Limit>,
  // also save the report in FILE, which is left as it was unless the copy is saved
  report: cli.File?,
}
  where to is not none or not set.is_empty(), "--to or --set is needed",
    not limit.is_empty() or not has_a_list(to, set), "a list of several types needs a --limit"

fn has_a_list(to: Targets?, set: [Rule]) -> Bool {
  (to is some(targets) and targets.has_several()) or set.any(rule => rule.to.has_several())
}

Options is cli.Cli {
  input as "INPUT",
  output as "OUTPUT",
  to as "--to TYPE",
  set as "--set PATTERN=TYPE",
  limit as "--limit WHAT=AMOUNT",
  report as "--report FILE"
}

const exit_refused: u8 = 1
const exit_trouble: u8 = 2
const exit_report_lost: u8 = 3
const exit_nothing_fits: u8 = 4

const nothing_fits = "nothing was saved, since a tensor is over a limit in every type of its list"

// The --report file, once it has passed its check. Messages give its name as it was typed.
type ReportFile { name: Text, place: ReportPlace }

// Why the report's file can't be saved.
type ReportTrouble { why: Text }

fn main() -> u8 {
  options = cli.read<Options>("tensorconv") catch e { return cli.report(e) }

  // Canceling the save removes its hidden temporary file, which may hold many gigabytes.
  (exit_code, received) =
    sockets.until_signal([:int, :term, :hup], 5s, () => run_or_complain(options))
  if received is some(signal) { Signals.exit_with_signal(signal) }
  exit_code
}

fn run_or_complain(options: Options) -> u8 {
  run(options) catch e {
    match e {
      layout.Damage(damage) => complain(exit_refused, "{options.input.text()}: {damage}")
      header.Refusal(refusal) => complain(exit_refused, "{options.input.text()}: {refusal}")
      safety.OutputIsInput(_) => complain(exit_trouble, "the copy would replace the original")
      ReportTrouble(trouble) => complain(exit_trouble, "the report can't be saved: {trouble.why}")
      UnsafeName(name) => complain(exit_trouble, name.message())
      io.Error(error) => complain(exit_trouble, error.unquoted())
    }
  }
}

fn run(options: Options) -> u8 {
  // The files are the ones that were named, and nothing is converted until FILE has been checked.
  claim before safety.check_report(path, input, output) {
    options.report is some(file)
      and path == file.path()
      and options.names(input, output)
      and copy_file.convert never called
  }

  claim before copy_file.convert(input, output, _, _, _) {
    options.names(input, output) and (options.report is none or safety.check_report returned _)
  }

  // What's saved is the whole report of this run, and is what's printed.
  claim before report_file.save(checked, text) {
    (any safety.check_report(_, _, _) returned found { identical(checked, found) })
      and last copy_file.convert returned findings
      and text == findings.format(options.limit)
  }

  claim before io.write_stdout(printed) {
    last copy_file.convert returned findings and printed == findings.format(options.limit).bytes
      or copy_file.convert failed _
  }

  // Once the copy is saved, losing one form of the report doesn't stop the other, and isn't hidden.
  claim after copy_file.convert(_, _, _, _, _) returned _ {
    succeeds
      and io.write_stdout called
      and (options.report is none or report_file.save called)
      and result == if io.write_stdout failed _ or report_file.save failed _ { 3 } else { 0 }
  }

  (input, output, limits) = (options.input.path(), options.output.path(), options.limit)
  started = safety.check_paths(input, output)
  report_to = check_report_file(options.report, input, output)
  choice = Choice { rules: options.set, fallback: options.to }
  findings = copy_file.convert(
    input,
    output,
    tensor => choice.types_for(tensor),
    limits,
    started,
  ) catch checkpoint.NothingFits(unsaved) {
    return explain_that_nothing_fits(unsaved.costs, choice, limits)
  }

  deliver(findings, report_to, choice, limits)
}

spec fn Options.names(self, input: Path, output: Path) -> Bool {
  input == @input.path() and output == @output.path()
}

fn check_report_file(given: cli.File?, input: Path, output: Path) -> ReportFile? {
  file = try given
  place = as_report_trouble(file.text(), () => safety.check_report(file.path(), input, output))
  ReportFile { name: file.text(), place }
}

// Turns each way in which work on the report's file can fail into a `ReportTrouble`.
fn as_report_trouble<T: Owned>(
  name: Str,
  work: fn() -> T fails safety.Clash | UnsafeName | io.Error,
) -> T {
  work() catch e {
    why = match e {
      safety.Clash(clash) => "{name}: it would replace {clash.checkpoint}"
      UnsafeName(unsafe) => unsafe.message()
      io.Error(error) => error.unquoted()
    }

    fail ReportTrouble { why }
  }
}

// Saves and prints the report of a copy that has been saved, and returns the exit code.
fn deliver(findings: Report, report_to: ReportFile?, choice: Choice, limits: [Limit]) -> u8 {
  text = findings.format(limits)
  var exit_code: u8 = 0

  // Saving comes before any printing, which may wait for ever on a reader.
  if report_to is some(file) {
    as_report_trouble(file.name, () => report_file.save(file.place, text)) catch trouble {
      exit_code = complain_of_loss("couldn't be saved: {trouble.why}")
    }
  }

  warn_of_unused_rules(choice, findings.costs)
  io.write_stdout(text) catch e {
    loss = if report_to is none { "was lost" } else { "couldn't be printed" }
    exit_code = complain_of_loss("{loss}: {e}")
  }

  exit_code
}

fn explain_that_nothing_fits(costs: Costs, choice: Choice, limits: [Limit]) -> u8 {
  warn_of_unused_rules(choice, costs)
  io.write_stdout(format_costs(costs, limits)) catch e {
    return complain(exit_nothing_fits, "{nothing_fits}, and the report was lost: {e}")
  }

  complain(exit_nothing_fits, nothing_fits)
}

fn warn_of_unused_rules(choice: Choice, costs: Costs) {
  for rule in choice.unused_rules(costs.rows.map(row => row.name)) {
    Log.line("tensorconv: warning: --set {system.unquoted_line(rule.text())} applied to no tensor")
  }
}

fn complain_of_loss(loss: Str) -> u8 {
  complain(exit_report_lost, "the copy was saved, but the report {loss}")
}

fn complain(exit_code: u8, message: Str) -> u8 {
  io.report(exit_code, "tensorconv: {system.unquoted_line(message)}")
}
