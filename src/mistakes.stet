// What can be wrong with a planner's file, and how it's reported.
import big { Integer }
import csv
import ./number { Number }

pub type Mistake =
  | not_utf8
  | not_csv(csv.ErrorKind)
  | may_hide_rows
  | missing_column(Text)
  | no_name
  | not_a_number(column: Text, cell: Text)
  | weight_not_positive(Text)
  | no_entries
  | repeated_name(name: Text, first_line: Size)
  | unknown_parent(Text)
  | second_company(name: Text, first: Text)
  | cycle(names: List<Text>)
  | not_a_limit(column: Text, cell: Text)
  | not_a_percentage(column: Text, cell: Text)
  | min_above_max_as_written(min: Text, max: Text)
  | unknown_name(Text)
  | max_below_zero(name: Text, forecast: Number)
  | no_whole_number(name: Text, forecast: Number)
  | percentage_crosses_units(name: Text, min: Integer, max: Integer)
  | max_too_low(name: Text, max: Integer, needed: Integer)
  | min_too_high(name: Text, min: Integer, allowed: Integer)

// The planner's files, and what a message calls a line of each.
pub table File | line_label: Str {
  forecasts    | "line"
  limits       | "limits line"
}

// The failure for a file that can't be reconciled. Each mistake comes with its line.
pub data Malformed { file: File, mistakes: List<(Size, Mistake)> }

pub fn Mistake.message(self) -> Text {
  match self {
    :not_utf8 => "the text isn't UTF-8"
    :not_csv(kind) => "{kind.message()}"
    :may_hide_rows => "a quoted cell runs over several lines and may hide other rows"
    :missing_column(column) => "the header has no column \"{column}\""
    :no_name => "the name is empty"
    :not_a_number(column, cell) => if cell.is_empty() {
      "the {column} is empty"
    } else {
      "the {column} \"{cell}\" isn't a number like 1200.5 or 1.2e3 (exponents go to {number.max_exponent})"
    }
    :weight_not_positive(cell) => "the weight {cell} isn't above zero"
    :no_entries => "there are no entries below the header"
    :repeated_name(name, first_line) => "the name \"{name}\" is already used on line {first_line}"
    :unknown_parent(parent) => "the parent \"{parent}\" has no row of its own"
    :second_company(name, first) =>
      "\"{name}\" has no parent, but \"{first}\" is already the top of the hierarchy"
    :cycle(names) => "the parents go in a circle: {names.join(" -> ")}"
    :not_a_limit(column, cell) => "the {column} {cell} isn't a whole number, zero or more"
    :not_a_percentage(column, cell) =>
      "the {column} \"{cell}\" isn't a percentage, zero or more, like 90% or 97.5%"
    :min_above_max_as_written(low, high) => "the min {low} is above the max {high}"
    :unknown_name(name) => "the forecast file has no entry \"{name}\""
    :max_below_zero(name, forecast) => "\"{name}\" has a forecast of {forecast.decimal()}, "
      + "so its max is below zero: give it in units"
    :no_whole_number(name, forecast) => "\"{name}\" has a forecast of {forecast.decimal()}, "
      + "so no whole number is between its percentages: give its limits in units"
    :percentage_crosses_units(name, low, high) =>
      "\"{name}\" has a min of {low}, which is above its max of {high}"
    :max_too_low(name, high, needed) =>
      "\"{name}\" has a max of {high}, but the entries below it need at least {needed}"
    :min_too_high(name, low, allowed) =>
      "\"{name}\" has a min of {low}, but the entries below it allow at most {allowed}"
  }
}
