// Reads any of a planner's CSV files: a header, and a record for each row below it.
import csv
import unicode
import ./mistakes { File, Malformed, Mistake }
import ./number { Number }

// A file that was accepted. `header` has the columns' names, in lower case and without the spaces
// around them, and the records are in the file's order.
pub data Sheet<T> { header: List<Text>, records: List<T> }

pub fn Sheet.has_columns(self, columns: [Text]) -> Bool {
  columns.all(column => @header.has(column))
}

// What each row of a file is read as.
pub trait Record {
  spec is_read_from(self, names: [List<u8>], row: [List<u8>]) -> Bool

  read(header: [Text], row: [Text], line: Size) -> Self fails Mistake uses nothing
    claim if succeeds { result.is_read_from(bytes_of(header), bytes_of(row)) }
}

// The claims describe a row by its cells' bytes, as `csv.table_of` does.
pub spec fn bytes_of(row: [Text]) -> [List<u8>] { row.map(text => text.bytes) }

spec fn is_filled(row: [List<u8>]) -> Bool {
  opaque
  not every text in row {
    every char in utf8_chars(text) { is_blank_char(char) }
  }
}

spec fn filled_rows(text: [u8]) -> [List<List<u8>>] {
  csv.table_of(text, ',').filter(row => is_filled(row))
}

spec fn trimmed(text: [u8]) -> [u8] {
  if is_utf8(text) and text.size <= Size.max_items() { unicode.trim(text) } else { text }
}

pub spec fn names_in(header: [List<u8>]) -> [List<u8>] {
  header.map(name => trimmed(name).lower_ascii())
}

pub spec fn cell_in(names: [List<u8>], row: [List<u8>], column: [u8]) -> [u8] {
  trimmed(row.get(names.find(column) else -1) else [])
}

// The first row is the header, and there's a record for each of the others, with as many cells.
spec fn are_records_of<T: Record>(records: [T], rows: [List<List<u8>>]) -> Bool {
  rows.size == records.size + 1 and every at, record in records {
    rows[at + 1].size == rows[0].size and record.is_read_from(names_in(rows[0]), rows[at + 1])
  }
}

// No cell of several lines has as many commas as separate the columns.
spec fn hides_no_rows(row: [List<u8>], column_count: Int) -> Bool {
  every text in row {
    if text.has('\n') { text.count(byte => byte == ',') < column_count - 1 }
  }
}

pub fn cell(header: [Text], row: [Text], column: Str) -> Str {
  claim result == cell_in(bytes_of(header), bytes_of(row), column)

  unicode.trim(row[header.find(column) else panic("the header was checked")])
}

pub fn number_in(header: [Text], row: [Text], column: Str) -> Number {
  text = cell(header, row, column)
  number.parse(text) else fail Mistake.not_a_number(column, text)
}

pub fn name_in(header: [Text], row: [Text]) -> Str {
  name = cell(header, row, "name")
  if name.is_empty() { fail Mistake.no_name }
  name
}

fn has_text(row: [Text]) -> Bool {
  claim result == is_filled(bytes_of(row))

  not row.all(text => text.is_blank())
}

// The reader splits at commas and skips empty lines, as `filled_rows` does.
spec fn is_plain(reader: csv.Reader) -> Bool {
  reader.separator_byte() == ',' and not reader.is_exact()
}

// Moves to the next row that isn't blank, and returns false if there's none. A blank row may have
// any number of cells: a spreadsheet saves one as ",,,", and a person may leave a few spaces.
fn next_filled_row(edit reader: csv.Reader) -> Bool {
  proved require is_plain(reader)
  claim is_plain(reader)
  claim if succeeds {
    filled_rows((old reader).remaining())
      == if result { [bytes_of(reader.row)] + filled_rows(reader.remaining()) } else { [] }
  }

  while reader.next() {
    invariant is_plain(reader)
    invariant filled_rows(reader.remaining()) == filled_rows((old reader).remaining())

    if has_text(reader.row) { return true }
  }

  false
}

// Two stray quotes make one cell of the lines between them. If the row still has the right number
// of cells, that cell has taken in at least a whole row's commas.
fn refuse_hidden_rows(row: [Text], column_count: Size) {
  claim succeeds == hides_no_rows(bytes_of(row), column_count)

  if row.any(text => text.has('\n') and text.count(",") >= column_count - 1) {
    fail Mistake.may_hide_rows
  }
}

// Returns the columns' names, which have to include each of `columns` just once.
fn read_header(edit reader: csv.Reader, file: File, columns: [Text]) -> List<Text> {
  proved require is_plain(reader) and columns.size > 0
  claim is_plain(reader)
  claim if succeeds {
    rows = filled_rows((old reader).remaining())
    rows.size > 0
      and hides_no_rows(rows[0], rows[0].size)
      and bytes_of(result) == names_in(rows[0])
      and filled_rows(reader.remaining()) == rows[1..]
      and every column in columns { result.has(column) }
  }

  var header = List<Text>()
  if next_filled_row(edit reader) {
    refuse_hidden_rows(reader.row, reader.row.size)
    header = reader.row.map(name => unicode.trim(name).lower_ascii())
  }

  if columns.any(column => header.count(name => name == column) > 1) {
    fail Mistake.not_csv(:duplicate_column)
  }

  missing = columns.filter(column => not header.has(column))
  if not missing.is_empty() {
    fail Malformed { file, mistakes: missing.map(column => (reader.line, :missing_column(column))) }
  }

  header
}

fn without_spaces_around_quotes(text: Str) -> Text {
  csv.repair(text, ',', csv.Leniency { trim_around_quotes: true })
}

pub spec fn rows_in(bytes: [u8]) -> [List<List<u8>>] {
  some(text) = bytes.utf8() else return []
  filled_rows(csv.without_bom(without_spaces_around_quotes(text), true))
}

pub spec fn is_read_whole<T: Record>(records: [T], bytes: [u8]) -> Bool {
  rows = rows_in(bytes)

  // No row is skipped, unless it's blank, and the reading doesn't stop early. No cell of several
  // lines has a whole row's commas, in the header or below it.
  are_records_of(records, rows) and every row in rows { hides_no_rows(row, rows[0].size) }
}

// Fails with the header's mistakes, or else with one for each row that has any.
pub fn read_sheet<T: Record + Owned>(bytes: [u8], file: File, columns: [Text]) -> Sheet<T> {
  proved require columns.size > 0
  claim if succeeds { is_read_whole(result.records, bytes) }
  claim if succeeds { bytes_of(result.header) == names_in(rows_in(bytes)[0]) }
  claim if succeeds { result.has_columns(columns) }

  text = bytes.utf8()
    else fail Malformed { file, mistakes: [(first_invalid_line(bytes), :not_utf8)] }
  strict = without_spaces_around_quotes(text)
  spec rows = filled_rows(csv.without_bom(strict, true))

  // `csv.named_reader` would take a blank row for the header, or refuse it for its length.
  var reader = csv.reader(strict, ',')
  var header = List<Text>(), records = List<T>(), found = List<(Size, Mistake)>()
  {
    header = read_header(edit reader, file, columns)
    while next_filled_row(edit reader) {
      invariant if found.is_empty() {
        records.size < rows.size
          and filled_rows(reader.remaining()) == rows[records.size + 1..]
          and every at, record in records {
            rows[at + 1].size == header.size and record.is_read_from(bytes_of(header), rows[at + 1])
          }
          and every row in rows[..records.size + 1] { hides_no_rows(row, header.size) }
      }

      refuse_hidden_rows(reader.row, header.size)
      if reader.row.size != header.size { fail Mistake.not_csv(:wrong_cell_count) }

      records.push(T.read(header, reader.row, reader.line) catch mistake {
        found.push((reader.line, mistake))
        continue
      })
    }
  } catch e {
    match e {
      csv.ParseError(invalid) => found.push((invalid.line, :not_csv(invalid.kind)))
      Mistake(mistake) => found.push((reader.line, mistake))
      Malformed(bad_header) => fail bad_header
    }
  }

  if not found.is_empty() { fail Malformed { file, mistakes: found } }
  Sheet { header, records }
}

fn first_invalid_line(bytes: [u8]) -> Size {
  index = bytes.split('\n').list().find_where(line => line.utf8() is none)
    else panic("invalid text has an invalid line")
  index + 1
}
