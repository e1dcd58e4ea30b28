// reconcile FILE [--limits LIMITS]
//
// Reads a hierarchy of forecasts, and prints them beside figures that add up.
import cli
import io
import system
import ./forecast_file
import ./hierarchy
import ./limit_rows
import ./limits { Limits }
import ./limits_file
import ./reconcile
import ./report

// Adjusts store, region and company forecasts as little as possible so that they add up, in whole
// units and with no store below zero.
data Options {
  file: cli.FileOrDash,  // CSV with the columns name, parent, forecast and weight, or - for stdin
  limits: cli.FileOrDash?,  // CSV with the columns name, min and max, or - for stdin
}
  where not (file.file() is none and limits is some(given) and given.file() is none),
    "FILE and LIMITS can't both be -"

Options is cli.Cli { file as "FILE", limits as "--limits LIMITS" }

// A table ignores limits if the forecast file has columns for them, and there's no limits file.
data Table { text: Text, ignores_limits: Bool }

fn reconciled_table(bytes: [u8], limit_bytes: [u8]? = none) -> Table uses nothing {
  claim if succeeds {
    result.ignores_limits == (limit_bytes is none and forecast_file.heads_limits(bytes))
  }

  // The hierarchy copies the entries, so this block frees the file's before the solver runs.
  (input, has_limit_columns) = {
    forecasts = forecast_file.read_entries(bytes)
    (hierarchy.link(forecasts.entries), forecasts.has_limit_columns)
  }

  limits = match limit_bytes {
    some(given) => limit_rows.link(input, limits_file.read_limits(given))
    none => Limits()
  }

  // A limits file gets its columns in the table, even if it has only a header.
  has_limits_file = limit_bytes is not none
  outcomes = reconcile.reconcile(input, limits)
  Table {
    text: report.table_of(input, limits, outcomes, shows_limits: has_limits_file),
    ignores_limits: has_limit_columns and not has_limits_file,
  }
}

// Prints the message on standard error, with any control characters escaped, and returns the code.
fn report_error(exit_code: u8, message: Str) -> u8 {
  io.report(exit_code, "reconcile: {system.unquoted_line(message)}")
}

// Prints the table, or else a file's mistakes, and returns the exit code.
fn print_reconciled(bytes: [u8], limit_bytes: [u8]?) -> u8 {
  claim if reconciled_table(bytes, limit_bytes) returns output {
    result == 3 or result == 0 and io.printed() == output.text
  }

  // A malformed file gets no figures at all.
  claim if not reconciled_table(bytes, limit_bytes) returns _ { result == 1 and io.printed() == "" }

  // An accepted file gets one line on standard error if its limits are ignored, and otherwise none.
  // There's one more if its table can't be written.
  claim never uses Stderr
  claim if result != 1 {
    Log.line.calls.size
      == Int(limit_bytes is none and forecast_file.heads_limits(bytes)) + Int(result == 3)
  }

  output = reconciled_table(bytes, limit_bytes) catch malformed {
    for (line, mistake) in malformed.mistakes {
      _ = report_error(1, "{malformed.file.line_label} {line}: {mistake.message()}")
    }

    return 1
  }

  // This comes first, since a pipe that closes early ends the program.
  if output.ignores_limits {
    Log.line("reconcile: warning: the columns min and max are ignored without --limits")
  }

  io.with_stdout(add => add(output.text)) catch e {
    return report_error(3, "the output is incomplete: {e}")
  }

  0
}

fn contents_of(file: cli.FileOrDash) -> List<u8> { io.reader_or_stdin(file.path()).read_all() }

// std/cli offers `-` for output too on any option that takes it, but LIMITS is only read.
fn print_help(lines: [LogLine]) -> u8 {
  for line in lines {
    Console.print("{line}".trim_suffix(" (- for standard input or output)"))
  }

  0
}

fn main() -> u8 {
  // If `--limits` could be repeated, all but the last file would be ignored.
  options = cli.read<Options>("reconcile", reject_repeats: true, prints_help: false) catch e {
    return if e.reason is :help { print_help(e.help) } else { cli.report(e) }
  }

  bytes = contents_of(options.file) catch e { return report_error(2, "{e}") }
  some(limits) = options.limits else return print_reconciled(bytes, none)
  limit_bytes = contents_of(limits) catch e { return report_error(2, "{e}") }
  print_reconciled(bytes, limit_bytes)
}
