// These tests run the real main on a simulated machine. Its scenarios with --limits are in
// with_limits.tests, and those of the warning are in warning.tests.
import tasks
import server/scenarios { CommandResult, run_command, start_command, write_file }
import ./helpers { header }

pub const sample = "{header}All,,0,1\nKiosk,All,1,1\n\"Leeds, North\",All,3.1e1,1.0\n"

// Runs the scene on a machine whose file `in` has the sample.
pub fn with_tool(scene: fn()) {
  scenarios.run(main, autostart: false, files: [("in", sample)], scene)
}

// Returns what the command would print, without the cost of a simulated machine.
pub fn table_text(bytes: [u8], limit_bytes: [u8]? = none) -> Text {
  reconciled_table(bytes, limit_bytes).text
}

test "reads a file or standard input, and prints the table" with scenarios {
  expected = CommandResult {
    stdout: """
      name            weight  original  fractional  final
      All                  1         0     15.5000     16
        Kiosk              1         1      0.0000      0
        Leeds, North     1.0        31     15.5000     16

      """,
  }

  with_tool(() => {
    expect run_command("in") == expected
    expect run_command("-", input: sample) == expected
  })
}

test "rows may be in any order, and a tie goes to the first in the file" with scenarios {
  input = "{header}York,North,4e1,1\nKiosk,North,1,1\nWeb,Company,-3,0.5\nLeeds,North,40.0,1\n"
    + "North,Company,30,1\nStall,North,10,1\nCompany,,21.25,1\n"
  stdout = """
    name       weight  original  fractional  final
    Company         1     21.25     36.5000     37
      Web         0.5        -3      0.0000      0
      North         1        30     36.5000     37
        York        1        40     18.2500     19
        Kiosk       1         1      0.0000      0
        Leeds       1      40.0     18.2500     18
        Stall       1        10      0.0000      0

    """
  with_tool(() => {
    write_file("f.csv", input)
    expect run_command("f.csv") == CommandResult { stdout }
  })
}

test "a deep entry shows its level, and a tiny figure that goes up gets more places"
    with scenarios {
  // At each level, a region and a store have half of their parent's forecast.
  var input = "{header}r0,,0.5,1\n"
  for level in 1..=18 {
    half = "{5.pow(level + 1)}e-{level + 1}"
    input += "r{level},r{level - 1},{half},1\ns{level},r{level - 1},{half},1\n"
  }

  stdout = """
    name                                      weight               original  fractional  final
    r0                                             1                    0.5      0.5000      1
      r1                                           1                   0.25      0.2500      1
        r2                                         1                  0.125      0.1250      1
          r3                                       1                 0.0625      0.0625      1
            r4                                     1                0.03125      0.0313      1
              r5                                   1               0.015625      0.0156      1
                r6                                 1              0.0078125      0.0078      1
                  r7                               1             0.00390625      0.0039      1
                    r8                             1            0.001953125      0.0020      1
                      r9                           1           0.0009765625      0.0010      1
                        r10                        1          0.00048828125      0.0005      1
                          r11                      1         0.000244140625      0.0002      1
                            r12                    1        0.0001220703125      0.0001      1
                              r13                  1       0.00006103515625      0.0001      1
                                r14                1      0.000030517578125     0.00003      1
                                  r15              1     0.0000152587890625     0.00002      1
                                    r16            1    0.00000762939453125     0.00001      1
                                    [17] r17       1   0.000003814697265625    0.000004      1
                                    [18] r18       1  0.0000019073486328125    0.000002      1
                                    [18] s18       1  0.0000019073486328125      0.0000      0
                                    [17] s17       1   0.000003814697265625      0.0000      0
                                    s16            1    0.00000762939453125      0.0000      0
                                  s15              1     0.0000152587890625      0.0000      0
                                s14                1      0.000030517578125      0.0000      0
                              s13                  1       0.00006103515625      0.0001      0
                            s12                    1        0.0001220703125      0.0001      0
                          s11                      1         0.000244140625      0.0002      0
                        s10                        1          0.00048828125      0.0005      0
                      s9                           1           0.0009765625      0.0010      0
                    s8                             1            0.001953125      0.0020      0
                  s7                               1             0.00390625      0.0039      0
                s6                                 1              0.0078125      0.0078      0
              s5                                   1               0.015625      0.0156      0
            s4                                     1                0.03125      0.0313      0
          s3                                       1                 0.0625      0.0625      0
        s2                                         1                  0.125      0.1250      0
      s1                                           1                   0.25      0.2500      0

    """
  with_tool(() => {
    expect run_command("-", input: input) == CommandResult { stdout }
  })
}

test "a malformed file gets its reasons and no figures" with scenarios {
  (rows, messages) = each(
    ("", "line 1: there are no entries below the header"),
    (",,1,1", "line 2: the name is empty"),
    ("a,,,1", "line 2: the forecast is empty"),
    (
      "a,,1,x",
      "line 2: the weight \"x\" isn't a number like 1200.5 or 1.2e3 (exponents go to 999)",
    ),
    (
      "a,,90%,1\nb,a,1,5%",
      "line 2: the forecast \"90%\" isn't a number like 1200.5 or 1.2e3 (exponents go to 999)\n"
        + "line 3: the weight \"5%\" isn't a number like 1200.5 or 1.2e3 (exponents go to 999)",
    ),
    ("a,,1,0", "line 2: the weight 0 isn't above zero"),
    ("\"a,,1,1", "line 2: a quote isn't closed"),
    ("a,,1,1\na,a,1,1", "line 3: the name \"a\" is already used on line 2"),
    (
      "a,,1,1\nb,,1,1",
      "line 3: \"b\" has no parent, but \"a\" is already the top of the hierarchy",
    ),
    ("a,b,1,1\nb,a,1,1", "line 2: the parents go in a circle: a -> b -> a"),
    (
      "a,x,1,1\nb,y,1,1",
      "line 2: the parent \"x\" has no row of its own\nline 3: the parent \"y\" has no row of its own",
    ),
    // Only a row's first mistake is reported, and only the first stage that finds any.
    (",,x,0\na,x,1,1\nb,b,1,1", "line 2: the name is empty"),
    ("a,x,1,1\nb,b,1,1", "line 2: the parent \"x\" has no row of its own"),
    (
      "Company,,600,1\n,Company,x,0\nLeeds,Company,\"1,200\",1\n\nYork,Company,200,0\n"
        + "Bath,Nowhere,,1\nHull,Company,1e1000,1\n",
      """
        line 3: the name is empty
        line 4: the forecast "1,200" isn't a number like 1200.5 or 1.2e3 (exponents go to 999)
        line 6: the weight 0 isn't above zero
        line 7: the forecast is empty
        line 8: the forecast "1e1000" isn't a number like 1200.5 or 1.2e3 (exponents go to 999)
        """,
    ),
    (
      "Company,,600,1\nLeeds,Company,100,1\nYork,company,200,1\nLeeds,Company,300,1\nOnline,,50,1\n",
      """
        line 4: the parent "company" has no row of its own
        line 5: the name "Leeds" is already used on line 3
        line 6: "Online" has no parent, but "Company" is already the top of the hierarchy
        """,
    ),
  )
  stderr = messages.lines().map(message => "reconcile: {message}\n").join("")
  with_tool(() => {
    expect run_command("-", input: header + rows) == CommandResult { exit_code: 1, stderr }
  })
}

test "a file with a wrong header or encoding gets its reason too" with scenarios {
  (contents, message) = each(
    (concat([" \nname,parent,forecast\na,,1\n"]), "line 2: the header has no column \"weight\""),
    (concat(["name,parent,forecast,weight,Name\n"]), "line 1: two columns have the same name"),
    (concat([header, "Z", [0xfc], "rich,,1,1\n"]), "line 2: the text isn't UTF-8"),
  )
  with_tool(() => {
    write_file("in", contents)
    expect run_command("in") == CommandResult { exit_code: 1, stderr: "reconcile: {message}\n" }
  })
}

test "a file is refused if stray quotes join some of its lines" with scenarios {
  with_note = "name,parent,forecast,weight,note\nCompany,,600,1,\n"
  (contents, line) = each(
    // Ditto marks, in the last column and in the second.
    ("{with_note}Leeds,Company,100,1,refit\nYork,Company,200,1,\"\nBath,Company,300,1,\"\n", 4),
    (
      "name,note,parent,forecast,weight\nCompany,,,600,1\nLeeds,refit,Company,100,1\n"
        + "York,\",Company,200,1\nBath,\",Company,300,1\n",
      4,
    ),
    // A quote that isn't closed and an inch mark, below a real note of two lines.
    (
      "name,parent,forecast,weight,note\r\nCompany,,600,1,\"agreed\r\nin May\"\r\n"
        + "Leeds,Company,100,1,\"refit\r\nYork,Company,200,1,\r\nBath,Company,300,1,screens 55\"\r\n",
      4,
    ),
    // In the header, and in the names.
    (
      "name,parent,forecast,weight,\"\nLeeds,Company,100,1,\"\nCompany,,600,1,\nYork,Company,200,1,\n",
      1,
    ),
    (
      "{header}Company,,600,1\nLeeds,Company,100,1\n\"York,Company,200,1\nBath\",Company,300,1\n",
      4,
    ),
    // A real note with that many commas looks the same.
    (
      "name,parent,forecast,weight,note\nCompany,,640,1,\n"
        + "Leeds,Company,100,1,\"shut in May, June, July\nopen in August, September, October\"\n"
        + "York,Company,200,1,\nBath,Company,300,1,\n",
      3,
    ),
  )
  stderr = "reconcile: line {line}: a quoted cell runs over several lines and may hide other rows\n"
  with_tool(() => {
    expect run_command("-", input: contents) == CommandResult { exit_code: 1, stderr }
  })
}

test "notes that can't hide a row are read, and so are names that differ in case" with scenarios {
  (contents, second_store) = each(
    (
      "name,parent,forecast,weight,\"last year's\nnote\"\nCompany,,640,1,\n"
        + "Leeds,Company,100,1,\"shut in May, June, July\nopen in August, September\"\n"
        + "York,Company,200,1,\"tea, milk, eggs, jam, rice, salt\"\nBath,Company,300,1,\n",
      "York ",
    ),
    (
      "name,parent,forecast,weight,note\nCompany,,640,1,\nLeeds,Company,100,1,refit\n"
        + "leeds,Company,200,1,\"\"\"\"\nBath,Company,300,1,\"\"\"\"\n",
      "leeds",
    ),
  )
  stdout = """
    name     weight  original  fractional  final
    Company       1       640    630.0000    630
      Leeds       1       100    110.0000    110
      {second_store}       1       200    210.0000    210
      Bath        1       300    310.0000    310

    """
  with_tool(() => {
    expect run_command("-", input: contents) == CommandResult { stdout }
  })
}

test "a missing file or argument exits with 2" with scenarios {
  with_tool(() => {
    expect run_command("x")
      == CommandResult { exit_code: 2, stderr: "reconcile: \"x\": no such file or folder\n" }
    expect run_command("").exit_code == 2
    expect run_command("--help").stdout.contains("name, parent, forecast and weight")
  })
}

test "the help offers - as standard input for both files, and never as output" with scenarios {
  stdout = """
    usage: reconcile [options] FILE
    Adjusts store, region and company forecasts as little as possible so that they add up, in whole
    units and with no store below zero.
      FILE             CSV with the columns name, parent, forecast and weight, or - for stdin
      --limits LIMITS  CSV with the columns name, min and max, or - for stdin
      -h, --help

    """
  with_tool(() => { expect run_command("--help") == CommandResult { stdout } })
}

test "a reader that goes away ends the tool with 141" with scenarios {
  with_tool(() => {
    process = start_command("in")
    process.close_output()
    expect process.wait_for_exit(1m) == 141
  })
}

test "damaged input is reconciled or refused, without a panic or a hang" (
  position: u16,
  new_byte: u8?,
) {
  var input = copy sample.bytes
  index = Int(position) % input.size
  if new_byte is some(byte) { input[index] = byte } else { input.truncate(index) }
  _ = tasks.isolated(
    limits: tasks.Limits { cpu: :total(1s), memory: 1 << 28 },
    () => table_text(input).size catch _ { 0 },
  )
}
