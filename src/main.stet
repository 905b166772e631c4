// The command line, messages and exit codes.
import cli
import io
import system
import ./checkpoint
import ./header
import ./layout
import ./precision { Precision }
import ./report

// Copies a checkpoint with its tensors in another type, and reports what that cost.
data Options {
  input: cli.File,
  output: cli.File,
  to: Precision,  // the type for every tensor
}

Options is cli.Cli { input as "INPUT", output as "OUTPUT", to as "--to" }

const exit_refused: u8 = 1
const exit_trouble: u8 = 2
const exit_report_lost: u8 = 3

fn complain(exit_code: u8, message: Str) -> u8 {
  io.report(exit_code, "tensorconv: {system.unquoted_line(message)}")
}

fn run(options: Options) -> u8 {
  (input, output) = (options.input.path(), options.output.path())
  if io.is_same_file(input, output) {
    return complain(exit_trouble, "the copy would replace the original")
  }

  rows = checkpoint.convert(input, output, _ => options.to)
  io.write_stdout(report.format(rows)) catch e {
    return complain(exit_report_lost, "the copy was saved, but the report was lost: {e}")
  }

  0
}

fn main() -> u8 {
  options = cli.read<Options>("tensorconv") catch e { return cli.report(e) }
  run(options) catch e {
    match e {
      layout.Damage(damage) => complain(exit_refused, "{options.input.text()}: {damage}")
      header.Refusal(refusal) => complain(exit_refused, "{options.input.text()}: {refusal}")
      io.Error(error) => complain(exit_trouble, error.unquoted())
    }
  }
}
