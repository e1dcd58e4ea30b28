// reconcile FILE
//
// Reads a hierarchy of forecasts, and prints them beside figures that add up.
import cli
import io
import system
import ./hierarchy
import ./reconcile
import ./report
import ./sheet

// Adjusts store, region and company forecasts as little as possible so that they add up, in whole
// units and with no store below zero.
data Options {
  file: cli.FileOrDash,  // CSV with the columns name, parent, forecast and weight, or - for stdin
}

Options is cli.Cli { file as "FILE" }

fn reconciled_table(bytes: [u8]) -> Text uses nothing {
  input = hierarchy.link(sheet.read_entries(bytes))
  report.table_of(input, reconcile.reconcile(input))
}

// Prints the message on standard error, with any control characters escaped, and returns the code.
fn report_error(exit_code: u8, message: Str) -> u8 {
  io.report(exit_code, "reconcile: {system.unquoted_line(message)}")
}

// Prints the table, or else the file's mistakes, and returns the exit code.
fn print_reconciled(bytes: [u8]) -> u8 {
  claim if reconciled_table(bytes) returns output {
    result == 3 or result == 0 and io.printed() == output
  }

  // A malformed file gets no figures at all.
  claim if not reconciled_table(bytes) returns _ { result == 1 and io.printed() == "" }

  output = reconciled_table(bytes) catch malformed {
    for (line, mistake) in malformed.mistakes {
      _ = report_error(1, "line {line}: {mistake.message()}")
    }

    return 1
  }

  io.with_stdout(add => add(output)) catch e {
    return report_error(3, "the output is incomplete: {e}")
  }

  0
}

fn main() -> u8 {
  options = cli.read<Options>("reconcile") catch e { return cli.report(e) }
  bytes = io.reader_or_stdin(options.file.path()).read_all() catch e {
    return report_error(2, "{e}")
  }

  print_reconciled(bytes)
}
