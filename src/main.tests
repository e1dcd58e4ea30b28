// These tests run the real main on a simulated machine.
import big { Integer }
import tasks
import server/scenarios { CommandResult, run_command, start_command }
import ./model

const header = "name,parent,forecast,weight\n"
const sample = "{header}All,,0,1\nKiosk,All,1,1\n\"Leeds, North\",All,3.1e1,1.0\n"

fn with_tool(scene: fn()) {
  scenarios.run(main, autostart: false, files: [("in", sample)], scene)
}

test "reads a file or standard input, and prints the table" with scenarios {
  expected = CommandResult {
    stdout: """
      name            weight  original  fractional  final
      All                  1         0     15.5000     16
        Kiosk              1         1      0.0000      0
        Leeds, North     1.0        31     15.5000     16

      """,
  }

  with_tool(() => {
    expect run_command("in") == expected
    expect run_command("-", input: sample) == expected
  })
}

test "a malformed file gets its reasons and no figures" with scenarios {
  (rows, messages) = each(
    ("", "line 1: there are no entries below the header"),
    (",,1,1", "line 2: the name is empty"),
    ("a,,,1", "line 2: the forecast is empty"),
    (
      "a,,1,x",
      "line 2: the weight \"x\" isn't a number like 1200.5 or 1.2e3 (exponents go to 999)",
    ),
    ("a,,1,0", "line 2: the weight 0 isn't above zero"),
    ("\"a,,1,1", "line 2: a quote isn't closed"),
    ("a,,1,1\na,a,1,1", "line 3: the name \"a\" is already used on line 2"),
    (
      "a,,1,1\nb,,1,1",
      "line 3: \"b\" has no parent, but \"a\" is already the top of the hierarchy",
    ),
    ("a,b,1,1\nb,a,1,1", "line 2: the parents go in a circle: a -> b -> a"),
    (
      "a,x,1,1\nb,y,1,1",
      "line 2: the parent \"x\" has no row of its own\nline 3: the parent \"y\" has no row of its own",
    ),
  )
  stderr = messages.lines().map(message => "reconcile: {message}\n").join("")
  with_tool(() => {
    expect run_command("-", input: header + rows) == CommandResult { exit_code: 1, stderr }
  })
}

test "a missing file or argument exits with 2" with scenarios {
  with_tool(() => {
    expect run_command("x")
      == CommandResult { exit_code: 2, stderr: "reconcile: \"x\": no such file or folder\n" }
    expect run_command("").exit_code == 2
    expect run_command("--help").stdout.contains("name, parent, forecast and weight")
  })
}

test "a reader that goes away ends the tool with 141" with scenarios {
  with_tool(() => {
    process = start_command("in")
    process.close_output()
    expect process.wait_for_exit(1m) == 141
  })
}

test "damaged input is reconciled or refused, without a panic or a hang" (
  position: u16,
  new_byte: u8?,
) {
  var input = copy sample.bytes
  index = Int(position) % input.size
  if new_byte is some(byte) { input[index] = byte } else { input.truncate(index) }
  _ = tasks.isolated(
    limits: tasks.Limits { cpu: :total(1s), memory: 1 << 28 },
    () => reconciled_table(input).size catch _ { 0 },
  )
}

// The values are few and small, so that exact ties and whole figures are common.
data Row { parent: u8, forecast: Forecast, weight: Weight }
type Forecast = Int where -3 <= it <= 20
type Weight = Int where 1 <= it <= 4
type Rows = List<Row> where 1 <= it.size <= 8

// Rounds the exact fit as README.md words it. A parent comes before its children in `nodes`.
fn model_finals(nodes: [model.Node], numerators: [Int], denominator: Int) -> List<Int> {
  var finals = numerators.map(numerator => numerator / denominator)
  finals[0] = (2 * numerators[0] + denominator) / (2 * denominator)
  for parent in 0..nodes.size {
    if model.is_store(nodes, parent) { continue }
    children = List.filled_by(nodes.size, at => at).filter(at => nodes[at].parent == parent)
    spare = finals[parent] - children.sum(at => finals[at])
    largest_first = children.sorted_by(at => (-(numerators[at] % denominator), at))
    for at in largest_first[..spare] { finals[at] += 1 }
  }

  finals
}

test "prints the exact model's figures" (rows: Rows) {
  nodes = List.filled_by(rows.size, at => model.Node {
    parent: if at == 0 { none } else { Int(rows[at].parent) % at },
    forecast: Integer.from_int(rows[at].forecast),
    weight: Integer.from_int(rows[at].weight),
  })

  exact = model.exact_fit(nodes)
  numerators = exact.numerators.map(numerator => numerator.to_int() else panic("it's small"))
  denominator = exact.denominator.to_int() else panic("it's small")
  finals = model_finals(nodes, numerators, denominator)

  var input = copy header, expected = List<Text>()
  for at, row in rows {
    parent = nodes[at].parent.map(above => "n{above}") else ""
    input += "n{at},{parent},{row.forecast},{row.weight}\n"
    shown = (20_000 * numerators[at] + denominator) / (2 * denominator)
    fractional = "{shown / 10_000}.{(shown % 10_000).zero_pad(4)}"
    expected.push("n{at} {row.weight} {row.forecast} {fractional} {finals[at]}")
  }

  printed = reconciled_table(input)
  expect printed.lines()[1..].map(line => line.words().list().join(" ")).sorted() == expected
}
