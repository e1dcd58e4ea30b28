// Reads the forecast file, which has a row for each entry.
import ./limits_file { limit_columns }
import ./mistakes { Mistake }
import ./number { Number }
import ./sheet {
  Record, bytes_of, cell, cell_in, is_read_whole, name_in, names_in, number_in, read_sheet, rows_in,
}

pub type Weight = Number where it.digits.sign() > 0

// A store, a region or the company. Only the company has no parent.
pub data Entry { line: Size, name: Text, parent: Text?, forecast: Number, weight: Weight }

// If it has the columns of a limits file too, the one sheet could serve as both.
pub data Forecasts { entries: List<Entry>, has_limit_columns: Bool }

pub const entry_columns: List<Text> = ["name", "parent", "forecast", "weight"]

Entry is Record {
  spec fn is_read_from(self, names: [List<u8>], row: [List<u8>]) -> Bool {
    @name == cell_in(names, row, "name")
      and (@parent else "") == cell_in(names, row, "parent")
      and @parent != ""
      and @forecast.is_written_as(cell_in(names, row, "forecast"))
      and @weight.is_written_as(cell_in(names, row, "weight"))
  }

  fn read(header: [Text], row: [Text], line: Size) -> Entry {
    name = name_in(header, row)
    parent = cell(header, row, "parent")
    forecast = number_in(header, row, "forecast")
    weight = Weight.of(number_in(header, row, "weight"))
      else fail Mistake.weight_not_positive(cell(header, row, "weight"))
    Entry { line, name, parent: if parent.is_empty() { none } else { parent }, forecast, weight }
  }
}

// The header has both a `min` and a `max`.
pub spec fn heads_limits(bytes: [u8]) -> Bool {
  rows = rows_in(bytes)
  rows.size > 0 and names_in(rows[0]).has("min") and names_in(rows[0]).has("max")
}

pub fn read_entries(bytes: [u8]) -> Forecasts {
  claim if succeeds { is_read_whole(result.entries, bytes) }
  claim if succeeds { result.has_limit_columns == heads_limits(bytes) }

  forecasts = read_sheet<Entry>(bytes, :forecasts, entry_columns)
  has_limit_columns = forecasts.has_columns(limit_columns)
  Forecasts { entries: take forecasts.records, has_limit_columns }
}
