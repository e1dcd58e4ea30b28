// Reads the rows of a planner's CSV file.
import csv
import unicode
import ./mistakes { Malformed, Mistake }
import ./number { Number }

pub type Weight = Number where it.digits.sign() > 0

// A store, a region or the company. Only the company has no parent.
pub data Entry { line: Size, name: Text, parent: Text?, forecast: Number, weight: Weight }

const columns: List<Text> = ["name", "parent", "forecast", "weight"]

// The claims describe a row by its cells' bytes, as `csv.table_of` does.
spec fn bytes_of(row: [Text]) -> [List<u8>] { row.map(text => text.bytes) }

spec fn is_filled(row: [List<u8>]) -> Bool {
  opaque
  not every text in row {
    every char in utf8_chars(text) { is_blank_char(char) }
  }
}

spec fn filled_rows(text: [u8]) -> [List<List<u8>>] {
  csv.table_of(text, ',').filter(row => is_filled(row))
}

spec fn trimmed(text: [u8]) -> [u8] {
  if is_utf8(text) and text.size <= Size.max_items() { unicode.trim(text) } else { text }
}

spec fn names_in(header: [List<u8>]) -> [List<u8>] {
  header.map(name => trimmed(name).lower_ascii())
}

spec fn cell_in(names: [List<u8>], row: [List<u8>], column: [u8]) -> [u8] {
  trimmed(row.get(names.find(column) else -1) else [])
}

spec fn is_entry_of(entry: Entry, names: [List<u8>], row: [List<u8>]) -> Bool {
  row.size == names.size
    and entry.name == cell_in(names, row, "name")
    and (entry.parent else "") == cell_in(names, row, "parent")
    and entry.parent != ""
    and entry.forecast.is_written_as(cell_in(names, row, "forecast"))
    and entry.weight.is_written_as(cell_in(names, row, "weight"))
}

// The first row is the header, and there's an entry for each of the others.
spec fn are_entries_of(entries: [Entry], rows: [List<List<u8>>]) -> Bool {
  rows.size == entries.size + 1
    and every at, entry in entries { is_entry_of(entry, names_in(rows[0]), rows[at + 1]) }
}

// No cell of several lines has as many commas as separate the columns.
spec fn hides_no_rows(row: [List<u8>], column_count: Int) -> Bool {
  every text in row {
    if text.has('\n') { text.count(byte => byte == ',') < column_count - 1 }
  }
}

// `header` has the columns' names, in lower case and without the spaces around them.
fn cell(header: [Text], row: [Text], column: Str) -> Str {
  claim result == cell_in(bytes_of(header), bytes_of(row), column)

  unicode.trim(row[header.find(column) else panic("the header was checked")])
}

fn number_in(header: [Text], row: [Text], column: Str) -> Number {
  text = cell(header, row, column)
  number.parse(text) else fail Mistake.not_a_number(column, text)
}

fn read_entry(header: [Text], row: [Text], line: Size) -> Entry {
  proved require row.size == header.size
  claim if succeeds { is_entry_of(result, bytes_of(header), bytes_of(row)) }

  name = cell(header, row, "name")
  if name.is_empty() { fail Mistake.no_name }

  parent = cell(header, row, "parent")
  forecast = number_in(header, row, "forecast")
  weight = Weight.of(number_in(header, row, "weight"))
    else fail Mistake.weight_not_positive(cell(header, row, "weight"))
  Entry { line, name, parent: if parent.is_empty() { none } else { parent }, forecast, weight }
}

fn has_text(row: [Text]) -> Bool {
  claim result == is_filled(bytes_of(row))

  not row.all(text => text.is_blank())
}

// The reader splits at commas and skips empty lines, as `filled_rows` does.
spec fn is_plain(reader: csv.Reader) -> Bool {
  reader.separator_byte() == ',' and not reader.is_exact()
}

// Moves to the next row that isn't blank, and returns false if there's none. A blank row may have
// any number of cells: a spreadsheet saves one as ",,,", and a person may leave a few spaces.
fn next_filled_row(edit reader: csv.Reader) -> Bool {
  proved require is_plain(reader)
  claim is_plain(reader)
  claim if succeeds {
    filled_rows((old reader).remaining())
      == if result { [bytes_of(reader.row)] + filled_rows(reader.remaining()) } else { [] }
  }

  while reader.next() {
    invariant is_plain(reader)
    invariant filled_rows(reader.remaining()) == filled_rows((old reader).remaining())

    if has_text(reader.row) { return true }
  }

  false
}

// Two stray quotes make one cell of the lines between them. If the row still has the right number
// of cells, that cell has taken in at least a whole row's commas.
fn refuse_hidden_rows(row: [Text], column_count: Size) {
  claim succeeds == hides_no_rows(bytes_of(row), column_count)

  if row.any(text => text.has('\n') and text.count(",") >= column_count - 1) {
    fail Mistake.may_hide_rows
  }
}

fn read_header(edit reader: csv.Reader) -> List<Text> {
  proved require is_plain(reader)
  claim is_plain(reader)
  claim if succeeds and result.size > 0 {
    rows = filled_rows((old reader).remaining())
    rows.size > 0
      and hides_no_rows(rows[0], rows[0].size)
      and bytes_of(result) == names_in(rows[0])
      and filled_rows(reader.remaining()) == rows[1..]
  }

  var header = List<Text>()
  if next_filled_row(edit reader) {
    refuse_hidden_rows(reader.row, reader.row.size)
    header = reader.row.map(name => unicode.trim(name).lower_ascii())
  }

  if columns.any(column => header.count(name => name == column) > 1) {
    fail csv.ParseError { line: reader.line, kind: :duplicate_column }
  }

  header
}

fn without_spaces_around_quotes(text: Str) -> Text {
  csv.repair(text, ',', csv.Leniency { trim_around_quotes: true })
}

// Returns the entries in the file's order, or fails with a mistake for each row that has any.
pub fn read_entries(bytes: [u8]) -> List<Entry> {
  // No row is skipped, unless it's blank, and the reading doesn't stop early.
  claim if succeeds {
    bytes.utf8() is some(text)
      and are_entries_of(
        result,
        filled_rows(csv.without_bom(without_spaces_around_quotes(text), true)),
      )
  }

  // No cell of several lines has a whole row's commas, in the header or below it.
  claim if succeeds and bytes.utf8() is some(text) {
    rows = filled_rows(csv.without_bom(without_spaces_around_quotes(text), true))
    every row in rows { hides_no_rows(row, rows[0].size) }
  }

  text = bytes.utf8() else fail Malformed { mistakes: [(first_invalid_line(bytes), :not_utf8)] }
  strict = without_spaces_around_quotes(text)
  spec rows = filled_rows(csv.without_bom(strict, true))

  // `csv.named_reader` would take a blank row for the header, or refuse it for its length.
  var reader = csv.reader(strict, ',')
  var entries = List<Entry>(), found = List<(Size, Mistake)>()
  {
    header = read_header(edit reader)
    for column in columns {
      if not header.has(column) { found.push((reader.line, :missing_column(column))) }
    }

    has_columns = found.is_empty()
    while has_columns and next_filled_row(edit reader) {
      invariant if found.is_empty() {
        entries.size < rows.size
          and filled_rows(reader.remaining()) == rows[entries.size + 1..]
          and every at, entry in entries { is_entry_of(entry, bytes_of(header), rows[at + 1]) }
          and every row in rows[..entries.size + 1] { hides_no_rows(row, header.size) }
      }

      refuse_hidden_rows(reader.row, header.size)
      if reader.row.size != header.size {
        fail csv.ParseError { line: reader.line, kind: :wrong_cell_count }
      }

      entries.push(read_entry(header, reader.row, reader.line) catch mistake {
        found.push((reader.line, mistake))
        continue
      })
    }
  } catch e {
    found.push(match e {
      csv.ParseError(invalid) => (invalid.line, :not_csv(invalid.kind))
      Mistake(mistake) => (reader.line, mistake)
    })
  }

  if not found.is_empty() { fail Malformed { mistakes: found } }
  entries
}

fn first_invalid_line(bytes: [u8]) -> Size {
  index = bytes.split('\n').list().find_where(line => line.utf8() is none)
    else panic("invalid text has an invalid line")
  index + 1
}
