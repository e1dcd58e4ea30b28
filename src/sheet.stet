// Reads the rows of a planner's CSV file.
import csv
import unicode
import ./mistakes { Malformed, Mistake }
import ./number { Number }

pub type Weight = Number where it.digits.sign() > 0

// A store, a region or the company. Only the company has no parent.
pub data Entry { line: Size, name: Text, parent: Text?, forecast: Number, weight: Weight }

const columns: List<Text> = ["name", "parent", "forecast", "weight"]

// `header` has the columns' names, in lower case and without the spaces around them.
fn cell(header: [Text], row: [Text], column: Str) -> Str {
  unicode.trim(row[header.find(column) else panic("the header was checked")])
}

fn number_in(header: [Text], row: [Text], column: Str) -> Number {
  text = cell(header, row, column)
  number.parse(text) else fail Mistake.not_a_number(column, text)
}

fn read_entry(header: [Text], row: [Text], line: Size) -> Entry {
  name = cell(header, row, "name")
  if name.is_empty() { fail Mistake.no_name }

  parent = cell(header, row, "parent")
  forecast = number_in(header, row, "forecast")
  weight = Weight.of(number_in(header, row, "weight"))
    else fail Mistake.weight_not_positive(cell(header, row, "weight"))
  Entry { line, name, parent: if parent.is_empty() { none } else { parent }, forecast, weight }
}

// Moves to the next row that isn't blank, and returns false if there's none. A blank row may have
// any number of cells: a spreadsheet saves one as ",,,", and a person may leave a few spaces.
fn next_filled_row(edit reader: csv.Reader) -> Bool {
  while reader.next() {
    if not reader.row.all(text => text.is_blank()) { return true }
  }

  false
}

fn read_header(edit reader: csv.Reader) -> List<Text> {
  var header = List<Text>()
  if next_filled_row(edit reader) {
    header = reader.row.map(name => unicode.trim(name).lower_ascii())
  }

  if columns.any(column => header.count(name => name == column) > 1) {
    fail csv.ParseError { line: reader.line, kind: :duplicate_column }
  }

  header
}

// Returns the entries in the file's order, or fails with a mistake for each row that has any.
pub fn read_entries(bytes: [u8]) -> List<Entry> {
  text = bytes.utf8() else fail Malformed { mistakes: [(first_invalid_line(bytes), :not_utf8)] }
  strict = csv.repair(text, ',', csv.Leniency { trim_around_quotes: true })

  // `csv.named_reader` would take a blank row for the header, or refuse it for its length.
  var reader = csv.reader(strict, ',')
  var entries = List<Entry>(), found = List<(Size, Mistake)>()
  {
    header = read_header(edit reader)
    for column in columns {
      if not header.has(column) { found.push((reader.line, :missing_column(column))) }
    }

    has_columns = found.is_empty()
    while has_columns and next_filled_row(edit reader) {
      if reader.row.size != header.size {
        fail csv.ParseError { line: reader.line, kind: :wrong_cell_count }
      }

      entries.push(read_entry(header, reader.row, reader.line) catch mistake {
        found.push((reader.line, mistake))
        continue
      })
    }
  } catch e {
    found.push((e.line, :not_csv(e.kind)))
  }

  if not found.is_empty() { fail Malformed { mistakes: found } }
  entries
}

fn first_invalid_line(bytes: [u8]) -> Size {
  index = bytes.split('\n').list().find_where(line => line.utf8() is none)
    else panic("invalid text has an invalid line")
  index + 1
}
