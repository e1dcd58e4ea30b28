// Reads the limits file, which has a row for each entry that has limits.
import ./bounds { Bound }
import ./mistakes { Mistake }
import ./number { Number }
import ./sheet { Record, bytes_of, cell, cell_in, is_read_whole, name_in, number_in, read_sheet }

pub data LimitRow { line: Size, name: Text, min: Bound?, max: Bound? }

pub const limit_columns: List<Text> = ["name", "min", "max"]

// An empty cell is no limit. Any other is exactly this whole number or this percentage, and isn't
// negative.
spec fn is_limit_in(end: Bound?, text: [u8]) -> Bool {
  some(bound) = end else return text.is_empty()
  match bound {
    :units(units) => units.value() >= 0 and any written: Number {
      written.is_written_as(text) and written.is_fraction(units.value(), 1)
    }
    :percent(percent) => percent.digits.value() >= 0
      and text.strip_suffix("%") is some(written)
      and percent.is_written_as(written)
  }
}

fn limit_in(header: [Text], row: [Text], column: Str) -> Bound? {
  claim if succeeds {
    is_limit_in(result, cell_in(bytes_of(header), bytes_of(row), column))
  }

  text = cell(header, row, column)
  if text.is_empty() { return none }
  if text.strip_suffix("%") is some(written) {
    if number.parse(written) is some(percent) and percent.digits.sign() >= 0 {
      return :percent(percent)
    }

    fail Mistake.not_a_percentage(column, text)
  }

  if number_in(header, row, column).whole() is some(units) and units.sign() >= 0 {
    return :units(units)
  }

  fail Mistake.not_a_limit(column, text)
}

LimitRow is Record {
  spec fn is_read_from(self, names: [List<u8>], row: [List<u8>]) -> Bool {
    @name == cell_in(names, row, "name")
      and is_limit_in(@min, cell_in(names, row, "min"))
      and is_limit_in(@max, cell_in(names, row, "max"))
  }

  fn read(header: [Text], row: [Text], line: Size) -> LimitRow {
    name = name_in(header, row)
    (low, high) = (limit_in(header, row, "min"), limit_in(header, row, "max"))
    if low is some(least) and high is some(most) and least.is_above(most) {
      fail Mistake.min_above_max_as_written(cell(header, row, "min"), cell(header, row, "max"))
    }

    LimitRow { line, name, min: low, max: high }
  }
}

pub fn read_limits(bytes: [u8]) -> List<LimitRow> {
  claim if succeeds { is_read_whole(result, bytes) }

  read_sheet<LimitRow>(bytes, :limits, limit_columns).records
}
