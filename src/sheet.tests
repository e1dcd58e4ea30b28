// These try the rules for any file on a forecast file.
import random
import ./forecast_file { entry_columns, read_entries, summary }
import ./helpers { header, mistakes_of }

test "reads a file as a spreadsheet saves it" {
  text = "\u{FEFF}Weight, Note ,Forecast, Name ,Parent\r\n 2 ,x, 10 , All , \r\n,,,,\r\n"
  expect summary(text) == ["2|All|-|10|2"]
}

test "a blank row is ignored wherever it is, and still counts as a line" {
  blank = each("", "   ", "\t", "\u{A0}", ",", ",,,", ",,,,,,", " , , , ", "\"\", \" \"")
  end = each("\n", "\r\n")
  lines: List<Str> = [blank, header.trim(), blank, "All,,10,1", blank, "a,All,3,2", blank]
  expect summary(lines.join(end) + each("", end)) == ["4|All|-|10|1", "6|a|All|3|2"]
}

test "spaces around a cell are ignored, with or without quotes" {
  expect summary("{header}\u{A0}a b\t,\"\u{3000}c\", 1 ,2\u{A0}") == ["2|a b|c|1|2"]
  expect summary("{header}A, \"C\",1,1") == ["2|A|C|1|1"]
  expect summary("{header} \"a, b\" ,\t\" c \"\t, \"1\" , \"2\" \r\n") == ["2|a, b|c|1|2"]
  expect summary("\u{FEFF} \"name\" , \"parent\",forecast,weight\na,,1,1") == ["2|a|-|1|1"]
}

test "spaces and quotes inside a quoted cell are kept" {
  expect summary("{header} \"a, \"\"b\"\" ,\n  \nc\" ,,1,1\nd,,1,1")
    == ["2|a, \"b\" ,\n  \nc|-|1|1", "5|d|-|1|1"]
}

test "other columns are ignored, even if they share a name" {
  expect summary("note,name,parent,,forecast,weight,Note,\nx,a,,x,1,2,x,x") == ["2|a|-|1|2"]
}

test "reading stops at a row that isn't valid CSV or has the wrong number of cells" {
  (row, kind) = each(
    ("a,,1", csv.ErrorKind.wrong_cell_count),
    ("a,,1,1,", :wrong_cell_count),
    ("a,,1,200,1", :wrong_cell_count),
    ("  a  ", :wrong_cell_count),
    ("a \"b\",,1,1", :bare_quote),
    ("\u{A0}\"a\",,1,1", :bare_quote),
    ("\"a\" b,,1,1", :text_after_quote),
    ("\"a\" \"b\",,1,1", :text_after_quote),
    (" \"a,,1,1", :unclosed_quote),
    ("a\rb,,1,1", :bare_cr),
  )
  expect mistakes_of(() => read_entries("{header},,1,1\n \n{row}\n,,1,1\n"))
    == [(2, :no_name), (4, :not_csv(kind))]
}

test "a cell of several lines is refused once it has as many commas as the header" {
  (note_count, comma_count) = (each(1..=3), each(0..=8))
  (commas, end) = (",".repeat(comma_count), each("\n", "\r\n"))
  note = each("{end}{commas}", "{commas}{end}", "a{commas.replace(",", ", ")}{end}{end}b")
  var rows: List<List<Text>> = [entry_columns, ["a", "", "1", "1"], ["b", "a", "1", "1"]]
  for edit row in rows { row.grow_by(note_count, "") }

  at = each(0..3)
  rows[at][4 + each(0..note_count)] = " \"{note}\" "
  text = rows.map(row => row.join(",")).join(end)
  if comma_count < 3 + note_count {
    expect read_entries(text).entries.map(entry => entry.name) == ["a", "b"]
  } else {
    expect mistakes_of(() => read_entries(text)) == [(at + 1, :may_hide_rows)]
  }
}

test "the commas and the line break have to be in one cell, and a lone CR isn't a line break" {
  notes = each("\",,,,,,\",\"\n\"", "\",,,\n\",\"\n,,,\"", "\",,,\r,,,\",")
  expect summary("name,parent,forecast,weight,,\na,,1,1,{notes}") == ["2|a|-|1|1"]
}

test "reading stops at a row that may hide others, and gives the line where it begins" {
  row = each(
    "\"a,,,\n\",,1,1",
    "\"a\nb\",\",,,\n\",1,1",
    ",,\",,,\n\",1",
    "a,,1,\",,,\n\"",
    "a,\",,,\n\"",
  )
  expect mistakes_of(() => read_entries("{header},,1,1\n \n{row}\n,,1,1\n"))
    == [(2, :no_name), (4, :may_hide_rows)]

  // That comes before the header's other mistakes.
  expect mistakes_of(() => read_entries("\nname,name,\",,\n\"\n,,\n")) == [(2, :may_hide_rows)]
}

// The stray quotes pair up with those of the note `","`, which splits a row's commas between two
// cells. That's valid CSV, and the one rule for cells of several lines doesn't refuse it.
test "stray quotes can go unnoticed beside a quoted cell that begins with a comma" {
  expect summary(",,,{header}x,\",,York,All,200,1\n\",\",,\",Bath,All,300,1\n")
    == ["2|Bath|All|300|1"]
}

test "the header has to have each column once" {
  expect mistakes_of(() => read_entries("name,forecast\na,1\n"))
    == [(1, :missing_column("parent")), (1, :missing_column("weight"))]
  expect mistakes_of(() => read_entries("name,parent,forecast,weight,Weight\n"))
    == [(1, :not_csv(:duplicate_column))]
  expect mistakes_of(() => read_entries("")).size == 4
  expect mistakes_of(() => read_entries(" \n,,,\n")).size == 4
  expect mistakes_of(() => read_entries(",,,\nname,parent,forecast\n"))
    == [(2, :missing_column("weight"))]
}

test "text that isn't UTF-8 is refused at its line" {
  expect mistakes_of(() => read_entries(concat([header, "a,,1,1\nZ", [0xfc], "rich,a,1,1\n"])))
    == [(3, :not_utf8)]
}

// The cells of a header and of `count` rows, as they're typed, with the columns in any order and up
// to three of notes. No cell begins with a comma, since a stray quote can pair up with such a cell
// unnoticed (see NOTES.md).
fn typed_rows(count: Size, edit rng: random.Rng) -> List<List<Text>> {
  notes: List<Text> = ["", "", "refit", " ", "\"\"", "\"tea, milk,\"", " \"55\"\"\" "]
  var columns_in_file = entry_columns + List.filled(rng.below(4), "note")
  rng.shuffle(edit columns_in_file)

  var rows: List<List<Text>> = [columns_in_file]
  for at in 0..count {
    rows.push(columns_in_file.map(column => match column {
      "name" => "n{at}"
      "parent" => "p{at}"
      "forecast" => "{100 + at}"
      "weight" => "{1 + at}"
      else => notes[rng.below(notes.size)]
    }))
  }

  rows
}

type RowCount = Int where 2 <= it <= 5

test "stray quotes never drop an entry or give it another's numbers" (count: RowCount, seed: u64) {
  var rng = random.new(seed)
  rows = typed_rows(count, edit rng)
  end = ["\n", "\r\n"][rng.below(2)]
  entries = List.filled_by(count, at => "{at + 2}|n{at}|p{at}|{100 + at}|{1 + at}")
  expect summary(rows.map(row => row.join(",")).join(end)) == entries

  for _ in 0..100 {
    var typed = copy rows
    for edit row in typed[1..] {
      if rng.below(2) == 0 { continue }
      edit text = row[rng.below(row.size)]
      text.insert([0, text.size, rng.below(text.size + 1)][rng.below(3)], "\"")
    }

    accepted = summary(typed.map(row => row.join(",")).join(end)) catch _ { continue }
    expect accepted == entries
  }
}
