// The table that the planner reads.
import big { Integer }
import unicode
import ./hierarchy { Hierarchy }
import ./number { Number, power_of_ten }
import ./outline { outline_of }
import ./reconcile { Outcome }

const usual_places = 4

// A figure is first rounded to this many more places than are shown, which drops the solver's
// error. Otherwise that error would decide which way an exact half goes.
const guard_places = 8

// Deeper entries show their level as a number, or a long chain's table would be mostly spaces.
const max_indent_levels = 16

// Returns the figure to four places, or to more if that would put it a whole unit from the final
// figure, as 0.00003 rounded up to 1 would be.
fn shown_fractional(outcome: Outcome) -> Number {
  for places in usual_places..outcome.fractional.places {
    shown = outcome.fractional.rounded(places + guard_places).rounded(places)
    unit = power_of_ten(places)
    if shown.digits.sub(outcome.whole.mul(unit)).abs().compare(unit) < 0 { return shown }
  }

  outcome.fractional
}

fn indented(name: Str, level: Int) -> Text {
  indent = "  ".repeat(min(level, max_indent_levels))
  if level <= max_indent_levels { "{indent}{name}" } else { "{indent}[{level}] {name}" }
}

// Each entry is followed by its children, indented and in the file's order.
pub fn table_of(input: Hierarchy, outcomes: [Outcome]) -> Text {
  require outcomes.size == input.entries.size

  var rows: List<List<Text>> = [["name", "weight", "original", "fractional", "final"]]
  for place in outline_of(input.tree) {
    at = place.entry
    entry = input.entries[at]
    rows.push([
      indented(entry.name, place.level),
      entry.weight.decimal(),
      entry.forecast.decimal(),
      shown_fractional(outcomes[at]).decimal(),
      outcomes[at].whole.decimal(),
    ])
  }

  unicode.format_table(rows, [:left, :right, :right, :right, :right])
}
