import ./helpers { hierarchy_of, number_of }

fn table_for(rows: Str) -> List<Text> {
  input = hierarchy_of(rows)
  table_of(input, Limits(), reconcile.reconcile(input), shows_limits: false)
    .lines()
    .map(line => "{line}")
}

fn shown(fractional: Str, whole: Int) -> Text {
  outcome = Outcome { fractional: number_of(fractional), whole: Integer.from_int(whole) }
  shown_fractional(outcome).decimal()
}

test "children are indented below their parent" {
  expect table_for("Zürich,East,2.5,0.5\nEast,All,2.5,1\nWeb,All,10,1\nAll,,12.5,3") == [
    "name        weight  original  fractional  final",
    "All              3      12.5     12.5000     13",
    "  East           1       2.5      2.5000      3",
    "    Zürich     0.5       2.5      2.5000      3",
    "  Web            1        10     10.0000     10",
  ]
}

test "a name can't break the table or control the terminal" {
  expect table_for("\"a\nb\u{1b}[2J\",,1,1")[1].starts_with("a\u{FFFD}b\u{FFFD}[2J ")
}

test "a very deep entry shows its level" {
  expect indented("a", 16) == " ".repeat(32) + "a"
  expect indented("a", 17) == " ".repeat(32) + "[17] a"
}

test "a fractional figure never looks a whole unit from its final one" {
  expect shown("0.0000300", 0) == "0.0000"
  expect shown("0.0000300", 1) == "0.00003"
  expect shown("6.9999999", 7) == "7.0000"
  expect shown("6.9999999", 6) == "6.9999999"
}

expect shown("0.03124999999999999999999", 0) == "0.0313"
