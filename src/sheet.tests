const header = "name,parent,forecast,weight\n"

fn summary(text: Str) -> List<Text> {
  read_entries(text).map(entry => {
    "{entry.line}|{entry.name}|{entry.parent else "-"}|{entry.forecast.decimal()}|{entry.weight.decimal()}"
  })
}

fn mistakes_in(bytes: [u8]) -> List<(Size, Mistake)> {
  _ = read_entries(bytes) catch e { return e.mistakes }
  []
}

test "reads each row, with its line" {
  expect summary("{header}All,,10,1\n\n\"Leeds, North\",All,-2.5,0.5")
    == ["2|All|-|10|1", "4|Leeds, North|All|-2.5|0.5"]
}

test "reads a file as a spreadsheet saves it" {
  text = "\u{FEFF}Weight, Note ,Forecast, Name ,Parent\r\n 2 ,x, 10 , All , \r\n,,,,\r\n"
  expect summary(text) == ["2|All|-|10|2"]
}

test "every bad row is reported" {
  expect mistakes_in("{header},,1,1\na,,x,1\nb,,1,\nfine,,1,1\nc,,1,0.0\nd,,1,-2\ne,,1\n") == [
    (2, :no_name),
    (3, :not_a_number("forecast", "x")),
    (4, :not_a_number("weight", "")),
    (6, :weight_not_positive("0.0")),
    (7, :weight_not_positive("-2")),
    (8, :not_csv(:wrong_cell_count)),
  ]
}

test "the header has to have each column once" {
  expect mistakes_in("name,forecast\na,1\n")
    == [(1, :missing_column("parent")), (1, :missing_column("weight"))]
  expect mistakes_in("name,parent,forecast,weight,Weight\n") == [(1, :not_csv(:duplicate_column))]
  expect mistakes_in("").size == 4
}

test "text that isn't UTF-8 is refused at its line" {
  expect mistakes_in(concat([header, "a,,1,1\nZ", [0xfc], "rich,a,1,1\n"])) == [(3, :not_utf8)]
}
