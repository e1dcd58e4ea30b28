import ./helpers { header, mistakes_of }

// Returns each entry's line, name, parent, forecast and weight.
pub fn summary(text: Str) -> List<Text> {
  read_entries(text).entries.map(entry => {
    "{entry.line}|{entry.name}|{entry.parent else "-"}|{entry.forecast.decimal()}|{entry.weight.decimal()}"
  })
}

test "reads each row, with its line" {
  expect summary("{header}All,,10,1\n\n\"Leeds, North\",All,-2.5,0.5")
    == ["2|All|-|10|1", "4|Leeds, North|All|-2.5|0.5"]
}

test "every bad row is reported" {
  text = "{header},,1,1\na,,x,1\nb,,1,\nfine,,1,1\nc,,1,0.0\nd,,1,-2\ne,,1\n"
  expect mistakes_of(() => read_entries(text)) == [
    (2, :no_name),
    (3, :not_a_number("forecast", "x")),
    (4, :not_a_number("weight", "")),
    (6, :weight_not_positive("0.0")),
    (7, :weight_not_positive("-2")),
    (8, :not_csv(:wrong_cell_count)),
  ]
}
