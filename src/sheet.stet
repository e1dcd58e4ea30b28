// Reads the rows of a planner's CSV file.
import csv
import unicode
import ./mistakes { Malformed, Mistake }
import ./number { Number }

pub type Weight = Number where it.digits.sign() > 0

// A store, a region or the company. Only the company has no parent.
pub data Entry { line: Size, name: Text, parent: Text?, forecast: Number, weight: Weight }

const columns: List<Text> = ["name", "parent", "forecast", "weight"]

fn cell(row: csv.Reader, column: Str) -> Str {
  unicode.trim(row.get(column) else panic("the header was checked"))
}

fn number_in(row: csv.Reader, column: Str) -> Number {
  text = cell(row, column)
  number.parse(text) else fail Mistake.not_a_number(column, text)
}

fn read_entry(row: csv.Reader) -> Entry {
  name = cell(row, "name")
  if name.is_empty() { fail Mistake.no_name }

  parent = cell(row, "parent")
  forecast = number_in(row, "forecast")
  weight =
    Weight.of(number_in(row, "weight")) else fail Mistake.weight_not_positive(cell(row, "weight"))
  Entry {
    line: row.line,
    name,
    parent: if parent.is_empty() { none } else { parent },
    forecast,
    weight,
  }
}

// Returns the entries in the file's order, or fails with a mistake for each row that has any.
pub fn read_entries(bytes: [u8]) -> List<Entry> {
  text = bytes.utf8() else fail Malformed { mistakes: [(first_invalid_line(bytes), :not_utf8)] }
  var entries = List<Entry>(), found = List<(Size, Mistake)>()
  {
    var row = csv.named_reader(text, ',')
    row.rename_columns(name => unicode.trim(name).lower_ascii())
    for column in columns {
      if not row.names.has(column) { found.push((row.line, :missing_column(column))) }
    }

    has_columns = found.is_empty()
    while has_columns and row.next() {
      // A spreadsheet saves a blank row as ",,,".
      if row.row.all(text_in_cell => text_in_cell.is_blank()) { continue }
      entries.push(read_entry(row) catch mistake {
        found.push((row.line, mistake))
        continue
      })
    }
  } catch e {
    found.push((e.line, :not_csv(e.kind)))
  }

  if not found.is_empty() { fail Malformed { mistakes: found } }
  entries
}

fn first_invalid_line(bytes: [u8]) -> Size {
  index = bytes.split('\n').list().find_where(line => line.utf8() is none)
    else panic("invalid text has an invalid line")
  index + 1
}
