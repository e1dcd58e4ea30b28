import ./helpers { mistakes_of }

fn bound_summary(bound: Bound?) -> Text {
  match bound {
    some(:units(units)) => units.decimal()
    some(:percent(percent)) => "{percent.decimal()}%"
    none => "-"
  }
}

fn limits_summary(text: Str) -> List<Text> {
  read_limits(text).map(row => {
    "{row.line}|{row.name}|{bound_summary(row.min)}|{bound_summary(row.max)}"
  })
}

test "a limits file is read by the same rules, and an empty cell is no limit" {
  expect limits_summary(
    "\u{FEFF}Max, Name ,why,MIN\r\n5, \"a, b\" ,x,\r\n,,,\r\n ,c,,2\r\n,d,,\r\n"
  ) == ["2|a, b|-|5", "4|c|2|-", "5|d|-|-"]
  expect limits_summary("name,min,max") == []
}

test "a limit is a whole number, however it's written" {
  (forty, zero) = (each("40", "40.0", "4e1", "+40", "400e-1", "040"), each("0", "-0", "0.0e-999"))
  expect limits_summary("name,min,max\na,{zero},{forty}\nb,{forty},40") == ["2|a|0|40", "3|b|40|40"]
  expect limits_summary("name,min,max\na,,1e30") == ["2|a|-|1{"0".repeat(30)}"]
}

test "every bad row of limits is reported, with its first mistake" {
  text = "name,min,max\n,x,1\na,x,-1\nb,,2.5\nc,-1,\nfine,1,1\nd,1e1,9\ne,1\n,,1"
  expect mistakes_of(() => read_limits(text)) == [
    (2, :no_name),
    (3, :not_a_number("min", "x")),
    (4, :not_a_limit("max", "2.5")),
    (5, :not_a_limit("min", "-1")),
    (7, :min_above_max_as_written("1e1", "9")),
    (8, :not_csv(:wrong_cell_count)),
  ]
}

test "a percentage is written as a forecast is, and may share a row with units" {
  expect limits_summary(
    "name,min,max\na, 97.5% ,\"1.1e2%\"\nb,250,120%\nc,+90%,5\nd,-0%,.5%\ne,1e2%,100.0%"
  ) == ["2|a|97.5%|110%", "3|b|250|120%", "4|c|90%|5", "5|d|0%|0.5%", "6|e|100%|100.0%"]
}

test "a percentage needs a number, zero or more, straight before one %" {
  text = each("%", "90 %", "90\u{A0}%", "9e1 %", "90%%", "-10%", "-1e-999%", "x%", "1e1000%")
  expect mistakes_of(() => read_limits("name,min,max\na,{text},\nb,,{text}"))
    == [(2, :not_a_percentage("min", text)), (3, :not_a_percentage("max", text))]
}

test "a limits file needs each of its own columns once, and may not hide rows" {
  expect mistakes_of(() => read_limits("name,max\n")) == [(1, :missing_column("min"))]
  expect mistakes_of(() => read_limits("")).size == 3
  expect mistakes_of(() => read_limits("name,min,max,Min\n")) == [(1, :not_csv(:duplicate_column))]
  expect mistakes_of(() => read_limits("name,min,max,weight,weight\n")) == []
  expect mistakes_of(() => read_limits("name,min,max,why\na,1,2,\"\nb,3,4,\"\n"))
    == [(2, :may_hide_rows)]
}
