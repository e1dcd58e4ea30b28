// The table that the planner reads.
import big { Integer }
import unicode
import ./forecast_file { Entry }
import ./hierarchy { Hierarchy }
import ./limits { Limit, Limits, limit_of }
import ./number { Number, power_of_ten, ten_to }
import ./outline { Place, is_outline, outline_of }
import ./reconcile { Outcome, is_reconciled }
import ./rounding { is_rounding }

part proofs/report

const usual_places = 4

// A figure is first rounded to this many more places than are shown, which drops the solver's
// error. Otherwise that error would decide which way an exact half goes.
const guard_places = 8

// Deeper entries show their level as a number, or a long chain's table would be mostly spaces.
const max_indent_levels = 16

// `shown` is the fractional figure itself. Or it's that rounded up or down to four places or more,
// and is less than a unit from the final figure.
spec fn is_shown_as(outcome: Outcome, shown: Number) -> Bool {
  exact = outcome.fractional
  shown == exact
    or shown.places >= 4
      and is_rounding(
        shown.digits.value(),
        exact.digits.value() * ten_to(shown.places),
        ten_to(exact.places),
      )
      and is_rounding(outcome.whole.value(), shown.digits.value(), ten_to(shown.places))
}

spec fn is_indented(cell: [u8], name: [u8], level: Int) -> Bool {
  if level <= 16 { return cell == repeated_byte(' ', 2 * level) + name }
  cell == repeated_byte(' ', 32) + "[" + signed_decimal(level) + "] " + name
}

spec fn is_end_shown(cell: [u8], end: Integer?) -> Bool {
  if end is some(units) { cell == signed_decimal(units.value()) } else { cell == "-" }
}

spec fn is_limit_shown(cells: [Text], limit: Limit, whole: Integer) -> Bool {
  (is_at_min, is_at_max) = (limit.min == whole, limit.max == whole)
  cells.size == 3
    and is_end_shown(cells[0], limit.min)
    and is_end_shown(cells[1], limit.max)
    and (cells[2] == "fixed") == (is_at_min and is_at_max)
    and (cells[2] == "min") == (is_at_min and not is_at_max)
    and (cells[2] == "max") == (is_at_max and not is_at_min)
    and (cells[2] == "-") == (not is_at_min and not is_at_max)
}

// `limit` is none if the table has no columns for limits.
spec fn is_row_of(row: [Text], entry: Entry, limit: Limit?, outcome: Outcome, level: Int) -> Bool {
  row.size == (if limit is none { 5 } else { 8 })
    and is_indented(row[0], entry.name, level)
    and entry.weight.is_written_as(row[1])
    and entry.forecast.is_written_as(row[2])
    and (any shown: Number { is_shown_as(outcome, shown) and shown.is_written_as(row[3]) })
    and row[4] == signed_decimal(outcome.whole.value())
    and if limit is some(given) { is_limit_shown(row[5..], given, outcome.whole) }
}

spec fn is_header(row: [Text], shows_limits: Bool) -> Bool {
  if not shows_limits {
    return row == ["name", "weight", "original", "fractional", "final"]
  }

  row == ["name", "weight", "original", "fractional", "final", "min", "max", "at"]
}

// Below the header, each place has a row with its own entry's name, numbers, figures and limits.
spec fn is_table_of(
  rows: [List<Text>],
  input: Hierarchy,
  limits: Limits,
  outcomes: [Outcome],
  shows_limits: Bool,
  places: [Place],
) -> Bool {
  is_outline(input.tree, places)
    and outcomes.size == input.entries.size
    and rows.size == places.size + 1
    and is_header(rows[0], shows_limits)
    and every at, place in places {
      limit = if shows_limits { some(limit_of(limits, place.entry)) } else { none }
      is_row_of(rows[at + 1], input.entries[place.entry], limit, outcomes[place.entry], place.level)
    }
}

// Returns the figure to four places, or to more if that would put it a whole unit from the final
// figure, as 0.00003 rounded up to 1 would be.
fn shown_fractional(outcome: Outcome) -> Number {
  claim is_shown_as(outcome, result)

  for places in usual_places..outcome.fractional.places {
    guarded = outcome.fractional.rounded(places + guard_places)
    shown = guarded.rounded(places)
    proof big.exponents_add(10, places, guard_places)
    proof rounded_twice(
      outcome.fractional.digits.value(),
      ten_to(outcome.fractional.places),
      guarded.digits.value(),
      ten_to(guard_places),
      shown.digits.value(),
      ten_to(places),
    )
    unit = power_of_ten(places)
    if shown.digits.sub(outcome.whole.mul(unit)).abs().compare(unit) < 0 { return shown }
  }

  outcome.fractional
}

fn indented(name: Str, level: Int) -> Text {
  claim is_indented(result, name, level)

  indent = "  ".repeat(min(level, max_indent_levels))
  if level <= max_indent_levels { "{indent}{name}" } else { "{indent}[{level}] {name}" }
}

table limit_met(is_at_min: Bool, is_at_max: Bool) -> Str {
  true  | true  => "fixed"
  true  | false => "min"
  false | true  => "max"
  false | false => "-"
}

fn limit_cells(limit: Limit, whole: Integer) -> List<Text> {
  claim is_limit_shown(result, limit, whole)

  [
    limit.min?.decimal() else "-",
    limit.max?.decimal() else "-",
    limit_met(limit.min == whole, limit.max == whole),
  ]
}

fn row_of(entry: Entry, limit: Limit?, outcome: Outcome, level: Int) -> List<Text> {
  claim is_row_of(result, entry, limit, outcome, level)

  var row: List<Text> = [
    indented(entry.name, level),
    entry.weight.decimal(),
    entry.forecast.decimal(),
    shown_fractional(outcome).decimal(),
    outcome.whole.decimal(),
  ]
  if limit is some(given) { row.append(limit_cells(given, outcome.whole)) }
  row
}

fn rows_of(
  input: Hierarchy,
  limits: Limits,
  outcomes: [Outcome],
  shows_limits: Bool,
) -> List<List<Text>> {
  proved require outcomes.size == input.entries.size
  claim is_table_of(result, input, limits, outcomes, shows_limits, outline_of(input.tree))

  var rows: List<List<Text>> = [["name", "weight", "original", "fractional", "final"]]
  if shows_limits { rows[0].append(["min", "max", "at"]) }

  places = outline_of(input.tree)
  for at, place in places {
    invariant rows.size == at + 1 and is_header(rows[0], shows_limits)

    limit = if shows_limits { some(limit_of(limits, place.entry)) } else { none }
    rows.push(row_of(input.entries[place.entry], limit, outcomes[place.entry], place.level))
  }

  rows
}

// The names are in the first column.
fn alignment_of(column: Int) -> unicode.Align {
  if column == 0 { :left } else { :right }
}

// Each entry is followed by its children, indented and in the file's order.
pub fn table_of(input: Hierarchy, limits: Limits, outcomes: [Outcome], shows_limits: Bool) -> Text {
  // Figures that break a rule, or that are another hierarchy's, can't be printed.
  proved require is_reconciled(input, limits, outcomes)

  // The columns for limits can only be left out if there are none.
  proved require shows_limits or limits.is_empty()
  claim any unicode.format_table(rows, _) returned text {
    result == text
      and is_table_of(rows, input, limits, outcomes, shows_limits, outline_of(input.tree))
  }

  cells = rows_of(input, limits, outcomes, shows_limits)
  unicode.format_table(cells, List.filled_by(cells[0].size, column => alignment_of(column)))
}
