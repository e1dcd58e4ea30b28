// The command's warning that the columns min and max are ignored.
import random
import server/scenarios { CommandResult, run_command, start_command, write_file }
import ./main { with_tool }
import ./untidy { untidy_csv }

const warning = "reconcile: warning: the columns min and max are ignored without --limits\n"

test "a sheet with limits gets a warning if --limits is forgotten" with scenarios {
  stdout = """
    name     weight  original  fractional  final
    Company       1       600    600.0000    600
      Leeds       1       400    400.0000    400
      York        1       200    200.0000    200

    """
  with_tool(() => {
    write_file(
      "s.csv",
      "name,parent,forecast,weight,min,max\nCompany,,600,1,,\nLeeds,Company,400,1,,350\n"
        + "York,Company,200,1,,\n",
    )
    expect run_command("s.csv") == CommandResult { stdout, stderr: warning }
  })
}

test "the warning comes once, however min and max are headed and filled" with scenarios {
  stdout = """
    name     weight  original  fractional  final
    Company       1       630    620.0000    620
      Leeds       1       400    410.0000    410
      York        1       200    210.0000    210

    """
  input = " MAX ,name,parent,\"Min\",forecast,weight,max\r\nhigh,Company,,,630,1,\r\n"
    + ",Leeds,Company,low,400,1,\r\n,York,Company,,200,1,\r\n"
  with_tool(() => {
    expect run_command("-", input: input) == CommandResult { stdout, stderr: warning }
  })
}

test "the warning isn't lost if the table's reader goes away" with scenarios {
  with_tool(() => {
    write_file("in", "name,parent,forecast,weight,min,max\nAll,,1,1,,\n")
    process = start_command("in")
    process.close_output()
    expect process.wait_for_exit(1m) == 141 and process.stderr() == warning
  })
}

// The last three only look like a limit's heading.
table Heading | text: Str {
  min         | "min"
  max         | "max"
  loud_min    | "MIN"
  spaced_max  | "\u{A0}Max "
  minimum     | "minimum"
  max_units   | "max units"
  both        | "min/max"
}

type Headings = List<Heading> where it.size <= 4

test "standard error has the warning just when an accepted file's min and max are ignored" (
  headings: Headings,
  seed: u64,
) with scenarios {
  var rng = random.new(seed)
  (has_limits, is_accepted) = (rng.below(4) == 0, rng.below(4) > 0)
  rows: List<List<Text>> = [
    ["name", "parent", "forecast", "weight"],
    ["min", "", "5", "1"],
    ["max", if is_accepted { "min" } else { "Hull" }, "3", "1"],
  ]
  notes: List<Text> = ["", "2", "90%", "min", "max"]
  wider = List.filled_by(rows.size, at => {
    rows[at] + headings.map(heading => "{if at == 0 { heading.text } else { notes[rng.below(5)] }}")
  })

  is_ignored = not has_limits
    and headings.any(heading => heading is :min | :loud_min)
    and headings.any(heading => heading is :max | :spaced_max)
  (file, arguments) =
    (untidy_csv(wider, edit rng), if has_limits { "- --limits l.csv" } else { "-" })
  with_tool(() => {
    write_file("l.csv", "name,min,max\n")
    ended = run_command(arguments, input: file)
    if is_accepted {
      stdout = run_command(arguments, input: rows.map(row => row.join(",")).join("\n")).stdout
      expect ended == CommandResult { stdout, stderr: if is_ignored { warning } else { "" } }
    } else {
      expect ended.exit_code == 1 and not ended.stderr.contains("warning")
    }
  })
}
