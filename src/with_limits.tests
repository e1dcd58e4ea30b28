// The command's scenarios with --limits: first the tables, and then the refusals.
import server/scenarios { CommandResult, run_command, write_file }
import ./helpers { header }
import ./main { sample, with_tool }

const company = """
  name,parent,forecast,weight
  Company,,1000,5
  North,Company,640,2
  Leeds,North,410,1
  York,North,265.5,1
  South,Company,430,2
  Bath,South,310,3
  Exeter,South,190,1
  Truro,South,12,0.5

  """

fn run_with_limits(limits_file: Str) -> CommandResult {
  write_file("f.csv", company)
  write_file("l.csv", limits_file)
  run_command("f.csv --limits l.csv")
}

test "limits move the other figures, and the table shows which are met" with scenarios {
  stdout = """
    name        weight  original  fractional  final   min   max     at
    Company          5      1000   1000.0000   1000  1000  1000  fixed
      North          2       640    591.8261    592     -     -      -
        Leeds        1       410    350.0000    350     -   350    max
        York         1     265.5    241.8261    242     -     -      -
      South          2       430    408.1739    408     -     -      -
        Bath         3       310    284.5435    284     -     -      -
        Exeter       1       190    113.6304    114     -     -      -
        Truro      0.5        12     10.0000     10    10     -    min

    """
  with_tool(() => {
    expect run_with_limits("name,min,max\nCompany,1000,1000\nLeeds,,350\nTruro,10,\n")
      == CommandResult { stdout }
  })
}

test "the limits may be untidy, and come first and from standard input" with scenarios {
  stdout = """
    name        weight  original  fractional  final   min   max     at
    Company          5      1000   1000.0000   1000  1000  1000  fixed
      North          2       640    500.0000    500     -   500    max
        Leeds        1       410    322.2500    322     -     -      -
        York         1     265.5    177.7500    178     -     -      -
      South          2       430    500.0000    500     -     -      -
        Bath         3       310    308.8000    309   200   400      -
        Exeter       1       190    186.4000    186     -     -      -
        Truro      0.5        12      4.8000      5     -     -      -

    """
  with_tool(() => {
    write_file("f.csv", company)
    input = "Max,Name,why,MIN\r\n500.0,North,\"depot, full\",\r\n\r\n"
      + " 1e3 ,Company,signed off,1000\r\n400,Bath,,200\r\n,York,,\r\n"
    expect run_command("--limits - f.csv", input: input) == CommandResult { stdout }
  })
}

test "the forecasts may come from standard input, and a shut store lifts another" with scenarios {
  stdout = """
    name        weight  original  fractional  final  min  max     at
    Company          5      1000   1020.0000   1020    -    -      -
      North          2       640    700.0000    700  700    -    min
        Leeds        1       410    400.0000    400    -  400    max
        York         1     265.5    300.0000    300    -    -      -
      South          2       430    320.0000    320    -  320    max
        Bath         3       310    309.7143    310    -    -      -
        Exeter       1       190      0.0000      0    0    0  fixed
        Truro      0.5        12     10.2857     10    -    -      -

    """
  with_tool(() => {
    write_file("l.csv", "name,min,max\nNorth,700,\nLeeds,,400\nExeter,0,0\nSouth,,320\n")
    expect run_command("- --limits l.csv", input: company) == CommandResult { stdout }
  })
}

test "one sheet can be both files, and `at` goes by the final figure" with scenarios {
  stdout = """
    name  weight  original  fractional  final  min  max     at
    All        1        12     10.0000     10   10   10  fixed
      A        1         4      3.0000      3    -    3    max
      B        1         4      3.5000      4    -    4    max
      C        1         4      3.5000      3    3    -    min

    """
  with_tool(() => {
    write_file(
      "s.csv",
      "name,parent,forecast,weight,min,max\nAll,,12,1,10,10\nA,All,4,1,,3\nB,All,4,1,,4\nC,All,4,1,3,\n",
    )
    expect run_command("s.csv --limits s.csv") == CommandResult { stdout }
  })
}

test "a header alone adds the columns and changes no figure" with scenarios {
  stdout = """
    name            weight  original  fractional  final  min  max  at
    All                  1         0     15.5000     16    -    -   -
      Kiosk              1         1      0.0000      0    -    -   -
      Leeds, North     1.0        31     15.5000     16    -    -   -

    """
  with_tool(() => {
    expect run_command("in --limits -", input: "name,min,max") == CommandResult { stdout }
  })
}

test "a header alone adds the columns, from a file too" with scenarios {
  stdout = """
    name  weight  original  fractional  final  min  max  at
    All        1        10     24.0000     24    -    -   -
      A        1         1      0.0000      0    -    -   -
      B        2        31     24.0000     24    -    -   -

    """
  with_tool(() => {
    write_file("f.csv", "{header}All,,10,1\nA,All,1,1\nB,All,31,2\n")
    write_file("l.csv", "name,min,max\n")
    expect run_command("f.csv --limits l.csv") == CommandResult { stdout }
  })
}

test "a percentage stands for a limit in units" with scenarios {
  stdout = """
    name        weight  original  fractional  final   min   max     at
    Company          5      1000   1000.0000   1000  1000  1000  fixed
      North          2       640    574.1875    574     -     -      -
        Leeds        1       410    369.0000    369   369   451    min
        York         1     265.5    205.1875    205     -     -      -
      South          2       430    425.8125    426     -     -      -
        Bath         3       310    248.8125    249     -     -      -
        Exeter       1       190    171.0000    171   171   209    min
        Truro      0.5        12      6.0000      6     6     -    min

    """
  with_tool(() => {
    expect run_with_limits(
      "name,min,max\nCompany,1000,1000\nLeeds,90%,110%\nExeter,90%,110%\nTruro,50%,\n"
    ) == CommandResult { stdout }
  })
}

test "percentages may be at any level, and mixed with units" with scenarios {
  stdout = """
    name        weight  original  fractional  final   min   max     at
    Company          5      1000   1000.0000   1000  1000  1000  fixed
      North          2       640    624.0000    624   624   704    min
        Leeds        1       410    384.2500    384     -     -      -
        York         1     265.5    239.7500    240     -     -      -
      South          2       430    376.0000    376     -     -      -
        Bath         3       310    248.0000    248   200   248    max
        Exeter       1       190    128.0000    128     -     -      -
        Truro      0.5        12      0.0000      0     0     0  fixed

    """
  with_tool(() => {
    write_file("f.csv", company)
    input = "name,min,max\r\nCompany,100%,100.0%\r\nNorth, 97.5% ,\"1.1e2%\"\r\nBath,200,80%\r\nTruro,0%,0\r\n"
    expect run_command("--limits - f.csv", input: input) == CommandResult { stdout }
  })
}

test "one sheet may have percentages, and those of zero fix the figure" with scenarios {
  stdout = """
    name  weight  original  fractional  final  min  max     at
    All        4       150    147.0000    147    -    -      -
      A        1        50     55.0000     55   45   55    max
      B        1      62.5     70.0000     70   50   70    max
      C        1         0      0.0000      0    0    0  fixed
      D        1        10     22.0000     22    -    -      -

    """
  with_tool(() => {
    write_file(
      "s.csv",
      "name,parent,forecast,weight,min,max\nAll,,150,4,,\nA,All,50,1,90%,110%\n"
        + "B,All,62.5,1,80%,112%\nC,All,0,1,90%,110%\nD,All,10,1,,\n",
    )
    expect run_command("s.csv --limits s.csv") == CommandResult { stdout }
  })
}

const negative_store = "{header}All,,20,1\nA,All,-10,1\nB,All,30,1\n"

test "a min below zero is shown, and holds nothing back" with scenarios {
  stdout = """
    name  weight  original  fractional  final  min  max  at
    All        1        20     25.0000     25    -    -   -
      A        1       -10      0.0000      0   -9    -   -
      B        1        30     25.0000     25    -    -   -

    """
  with_tool(() => {
    write_file("in", negative_store)
    expect run_command("in --limits -", input: "name,min,max\nA,90%,") == CommandResult { stdout }
  })
}

test "percentages are rounded inward, and taken as they come of a negative forecast"
    with scenarios {
  stdout = """
    name  weight  original  fractional  final  min  max     at
    All        4       120    117.2000    117    -    -      -
      A        1       100    110.0000    110   90  110    max
      B        1       5.5      6.0000      6    5    6    max
      C        1       0.9      0.0000      0    -    0    max
      D        1       -10      1.2000      1   -9    -      -
      E        1        -3      0.0000      0    0    0  fixed

    """
  with_tool(() => {
    write_file(
      "in",
      "{header}All,,120,4\nA,All,100,1\nB,All,5.5,1\nC,All,0.9,1\nD,All,-10,1\nE,All,-3,1\n",
    )
    input = "name,min,max\nA,90%,110%\nB,90%,110%\nC,,110%\nD,90%,\nE,0%,0%\n"
    expect run_command("in --limits -", input: input) == CommandResult { stdout }
  })
}

const slow_sellers = "{header}All,,100,1\nA,All,100,1\nC,All,2.5,1\nD,All,-10,1\n"

test "each row that no figure could keep gets its own cause, before any clashes" with scenarios {
  below_zero = "so its max is below zero: give it in units"
  no_whole = "so no whole number is between its percentages: give its limits in units"
  (forecasts, rows, messages) = each(
    // A max below zero is blamed on the forecast, whatever the min is and however small the max.
    (
      negative_store,
      each("A,90%,110%", "A,,110%", "A,,1%", "A,5,110%"),
      "2: \"A\" has a forecast of -10, {below_zero}",
    ),
    (slow_sellers, "D,,110%\n", "2: \"D\" has a forecast of -10, {below_zero}"),
    // Percentages in the wrong order are a bad row, which is an earlier stage than either cause.
    (slow_sellers, "C,90%,110%\nD,110%,90%\n", "3: the min 110% is above the max 90%"),
    // The same percentages get a different cause, or none, from each forecast.
    (
      slow_sellers,
      "D,90%,110%\nC,90%,110%\nA,90%,110%\n",
      "2: \"D\" has a forecast of -10, {below_zero}\n3: \"C\" has a forecast of 2.5, {no_whole}",
    ),
    // Parents get the same causes as stores. The company's max clashes, and isn't reported yet.
    (
      "{header}Company,,700,5\nNorth,Company,640.5,2\nLeeds,North,410,1\nYork,North,15e-1,1\n"
        + "South,Company,-1e1,2\nBath,South,-0.1,1\nTruro,South,12,1\n",
      "Bath,5,110%\nNorth,100%,100%\nCompany,,10\nLeeds,90%,300\nSouth,,50%\nTruro,11,\n"
        + "York,90%,110%\n",
      "2: \"Bath\" has a forecast of -0.1, {below_zero}\n"
        + "3: \"North\" has a forecast of 640.5, {no_whole}\n"
        + "5: \"Leeds\" has a min of 369, which is above its max of 300\n"
        + "6: \"South\" has a forecast of -10, {below_zero}\n"
        + "8: \"York\" has a forecast of 1.5, {no_whole}",
    ),
    // The forecast is shown as the table shows it, with all its places and however long it is.
    (
      "{header}All,,2.50,1\nD,All,-1e999,1\n",
      "All,90%,110%\nD,,1%\n",
      "2: \"All\" has a forecast of 2.50, {no_whole}\n"
        + "3: \"D\" has a forecast of -1{"0".repeat(999)}, {below_zero}",
    ),
  )
  stderr = messages.lines().map(message => "reconcile: limits line {message}\n").join("")
  with_tool(() => {
    write_file("in", forecasts)
    expect run_command("in --limits -", input: "name,min,max\n{rows}")
      == CommandResult { exit_code: 1, stderr }
  })
}

test "malformed or clashing limits get their reasons and no figures" with scenarios {
  (rows, messages) = each(
    (
      "Company,,900\nLeeds,300,\nYork,220,\nNorth,500,\nSouth,400,\nBath,100,\n",
      "2: \"Company\" has a max of 900, but the entries below it need at least 920",
    ),
    (
      "Company,,10\nSouth,700,\nBath,,400\nExeter,,250\nTruro,0,0\nNorth,,500\nLeeds,300,\nYork,220,\n",
      "3: \"South\" has a min of 700, but the entries below it allow at most 650\n"
        + "7: \"North\" has a max of 500, but the entries below it need at least 520",
    ),
    ("Hull,5,\nLeeds,,350.5\n", "3: the max 350.5 isn't a whole number, zero or more"),
    ("York,100,\nleeds,,350\n", "3: the forecast file has no entry \"leeds\""),
    ("York,5,4\n,1,2\n", "2: the min 5 is above the max 4\n3: the name is empty"),
    ("North,,1\nYork,2,\nYork,2,\n", "4: the name \"York\" is already used on line 3"),
    (
      "North,,80%\nLeeds,100%,\nYork,220,\n",
      "2: \"North\" has a max of 512, but the entries below it need at least 630",
    ),
    (
      "Company,,10\nLeeds,90%,300\nSouth,500,110%\n",
      "3: \"Leeds\" has a min of 369, which is above its max of 300\n"
        + "4: \"South\" has a min of 500, which is above its max of 473",
    ),
    // South clashes too, but that's a later stage.
    (
      "South,,1\nBath,2,\nLeeds,90%,300\n",
      "4: \"Leeds\" has a min of 369, which is above its max of 300",
    ),
    ("Hull,90%,\nLeeds,120%,110%\n", "3: the min 120% is above the max 110%"),
    (
      "Leeds,90%,110%\nBath,-10%,\n",
      "3: the min \"-10%\" isn't a percentage, zero or more, like 90% or 97.5%",
    ),
    ("Leeds,90%,300\nHull,90%,110%\n", "3: the forecast file has no entry \"Hull\""),
  )
  stderr = messages.lines().map(message => "reconcile: limits line {message}\n").join("")
  with_tool(() => {
    expect run_with_limits("name,min,max\n{rows}") == CommandResult { exit_code: 1, stderr }
  })
}

test "a wrong header or encoding is blamed on the limits file that has it" with scenarios {
  (contents, message) = each(
    (concat(["name,max\n"]), "line 1: the header has no column \"min\""),
    (concat(["name,min,max,Max\n"]), "line 1: two columns have the same name"),
    (concat(["name,min,max\nZ", [0xfc], "rich,,\n"]), "line 2: the text isn't UTF-8"),
  )
  with_tool(() => {
    write_file("l.csv", contents)
    expect run_command("in --limits l.csv")
      == CommandResult { exit_code: 1, stderr: "reconcile: limits {message}\n" }
  })
}

test "the forecast file's mistakes keep the limits' from being reported" with scenarios {
  (rows, limits, messages) = each(
    ("a,a,1,1", "name\n", "line 2: the parents go in a circle: a -> a"),
    (
      "Company,,600,1\nNorth,Leeds,300,1\nLeeds,North,100,1\nYork,North,200,1\nSouth,South,5,1\n",
      "name,min\nHull,x\n",
      "line 3: the parents go in a circle: North -> Leeds -> North\n"
        + "line 6: the parents go in a circle: South -> South",
    ),
  )
  stderr = messages.lines().map(message => "reconcile: {message}\n").join("")
  with_tool(() => {
    write_file("l.csv", limits)
    expect run_command("- --limits l.csv", input: header + rows)
      == CommandResult { exit_code: 1, stderr }
  })
}

test "limits that can't be read, or are given wrongly, exit with 2" with scenarios {
  with_tool(() => {
    expect run_command("- --limits x", input: "malformed")
      == CommandResult { exit_code: 2, stderr: "reconcile: \"x\": no such file or folder\n" }

    write_file("f.csv", "{header}Company,,600,0\n")
    stderr = "reconcile: \"missing.csv\": no such file or folder\n"
    expect run_command("f.csv --limits missing.csv") == CommandResult { exit_code: 2, stderr }

    write_file("l.csv", "name,min,max\n")
    arguments =
      each("- --limits -", "in --limits", "--limits l.csv", "in --limits l.csv --limits l.csv")
    ended = run_command(arguments, input: sample)
    expect ended.exit_code == 2 and ended.stdout == ""
  })
}
