// Gives each row of a limits file to the entry that it names, in units, and refuses limits that
// clash.
import big { Integer }
import ./bounds { Bound, Side }
import ./forecast_file { Entry }
import ./hierarchy { Hierarchy }
import ./limits {
  Limit, Limits, are_in_order, is_below_zero, is_possible, keeps_limits, limit_of, range_below,
  ranges_of,
}
import ./limits_file { LimitRow }
import ./mistakes { Malformed, Mistake }
import ./number { Number }
import ./tree { is_allowed, none_is_negative }

part proofs/limit_rows

// Each stage fails with all the mistakes that it finds, and the later ones then don't run.
pub fn link(input: Hierarchy, rows: [LimitRow]) -> Limits {
  // No limit is dropped, changed or put on another entry.
  claim if succeeds { are_limits_of(result, input.entries, rows) }

  // No percentage is loosened by its rounding.
  claim every figures: [Int] {
    every parts: Int {
      if succeeds
          and parts > 0
          and figures.size == input.entries.size
          and keeps_limits(result, figures, parts) {
        keeps_rows(input.entries, rows, figures, parts)
      }
    }
  }

  // Limits that some figures could keep aren't refused.
  claim every figures: [Int] {
    every parts: Int {
      if have_good_names(input.entries, rows)
          and is_allowed(input.tree, figures)
          and is_witness(input.entries, rows, figures, parts) {
        succeeds
      }
    }
  }

  // A store is never said to have entries below it.
  claim if fails Malformed { mistakes, .. } { only_parents_clash(mistakes, input) }

  named = find_entries(input.entries, rows)
  linked = limits_in_units(input, rows, named)
  refuse_clashes(input, linked, rows, named)
  linked
}

// Returns the number of each row's entry. Each name has to be an entry's, and may appear once.
fn find_entries(entries: [Entry], rows: [LimitRow]) -> List<Int> {
  claim if succeeds {
    result.size == rows.size and are_named(result, entries, rows)
  }

  claim if have_good_names(entries, rows) { succeeds }

  var numbers = Map<Text, Int>()
  for at, entry in entries {
    invariant every name, done in numbers { 0 <= done < at and entries[done].name == name }
    invariant every done in 0..at { numbers.has(entries[done].name) }

    numbers[entry.name] = at
  }

  var named = List<Int>(), found = List<(Size, Mistake)>(), lines = Map<Int, Size>()
  for at, row in rows {
    invariant if found.is_empty() { named.size == at and are_named(named, entries, rows) }
    invariant every entry: Int { lines.has(entry) == named.has(entry) }
    invariant if have_good_names(entries, rows) { found.is_empty() }

    if numbers.get(row.name) is some(entry) {
      if lines.get(entry) is some(first) {
        found.push((row.line, :repeated_name(row.name, first)))
      } else {
        lines[entry] = row.line
      }

      named.push(entry)
    } else {
      found.push((row.line, :unknown_name(row.name)))
    }
  }

  if not found.is_empty() { fail Malformed { file: :limits, mistakes: found } }
  named
}

fn limit_in_units(row: LimitRow, forecast: Number) -> Limit {
  claim if succeeds {
    is_limit_of(result, row, forecast) and is_as_strict(result, row, forecast)
  }

  claim every figure: Int {
    every parts: Int {
      if (parts == 1 or parts > 0 and not has_percentage(row))
          and figure >= 0
          and keeps_row(row, forecast, figure, parts) {
        succeeds and result.is_kept_by(figure, parts)
      }
    }
  }

  (low, high) = (row.min?.in_units(:min, forecast), row.max?.in_units(:max, forecast))
  if is_below_zero(high) { fail Mistake.max_below_zero(row.name, forecast) }
  if low is some(least) and high is some(most) and not are_in_order(least, most) {
    // Two percentages in the wrong order were a bad row, so it's the rounding that crossed these.
    if row.min is some(:percent(_)) and row.max is some(:percent(_)) {
      fail Mistake.no_whole_number(row.name, forecast)
    }

    fail Mistake.percentage_crosses_units(row.name, least, most)
  }

  Limit { min: low, max: high }
}

// Gives each row's entry its limit in units, or fails with each row that no figure could keep.
fn limits_in_units(input: Hierarchy, rows: [LimitRow], named: [Int]) -> Limits {
  proved require named.size == rows.size and are_named(named, input.entries, rows)
  claim if succeeds { are_limits_of(result, input.entries, rows) }
  claim if succeeds { are_as_strict(result, input.entries, rows, named, rows.size) }
  claim every figures: [Int] {
    every parts: Int {
      if is_allowed(input.tree, figures) and is_witness(input.entries, rows, figures, parts) {
        succeeds and keeps_limits(result, figures, parts)
      }
    }
  }

  prove every figures: [Int] {
    if is_allowed(input.tree, figures) {
      every entry in 0..figures.size { figures[entry] >= 0 }
    }
  } by {
    none_is_negative(input.tree, figures, 0)
  }

  var linked = Limits(), found = List<(Size, Mistake)>()
  for at, row in rows {
    invariant come_from_rows(linked, input.entries, rows, named, at)
    invariant if found.is_empty() { are_as_strict(linked, input.entries, rows, named, at) }
    invariant every figures: [Int] {
      every parts: Int {
        if is_allowed(input.tree, figures) and is_witness(input.entries, rows, figures, parts) {
          found.is_empty() and keeps_limits(linked, figures, parts)
        }
      }
    }

    linked[named[at]] = limit_in_units(row, input.entries[named[at]].forecast) catch mistake {
      found.push((row.line, mistake))
      continue
    }
  }

  if not found.is_empty() { fail Malformed { file: :limits, mistakes: found } }
  linked
}

// Fails with each entry that clashes and has no clash anywhere below it. Its children then need no
// more than they allow, so one of its own limits is at fault, and it has a row.
fn refuse_clashes(input: Hierarchy, limits: Limits, rows: [LimitRow], named: [Int]) {
  proved require named.size == rows.size and are_named(named, input.entries, rows)
  claim if fails Malformed { mistakes, .. } { only_parents_clash(mistakes, input) }
  claim every figures: [Int] {
    every parts: Int {
      if is_possible(input.tree, limits, figures, parts) { succeeds }
    }
  }

  tree = input.tree
  ranges = ranges_of(tree, limits)
  var has_clash_below = List.filled(tree.size(), false)
  for entry in reverse 0..tree.size() {
    for child in tree.first_child(entry)..tree.children_end(entry) {
      if has_clash_below[child] or ranges[child].clashes() { has_clash_below[entry] = true }
    }
  }

  var found = List<(Size, Mistake)>()
  for at, row in rows {
    entry = named[at]
    if not ranges[entry].clashes() or has_clash_below[entry] { continue }
    (limit, below) = (limit_of(limits, entry), range_below(tree, ranges, entry))
    if limit.max is some(high) and high.compare(below.least) < 0 {
      found.push((row.line, :max_too_low(row.name, high, below.least)))
    } else {
      (some(low), some(most)) = (limit.min, below.most) else panic("its min is the clash")
      found.push((row.line, :min_too_high(row.name, low, most)))
    }
  }

  if not found.is_empty() { fail Malformed { file: :limits, mistakes: found } }
}

// The rest of this file defines the terms in which `link` states its rules.

spec fn is_end_of(end: Integer?, written: Bound?, side: Side, forecast: Number) -> Bool {
  some(bound) = written else return end is none
  end is some(units) and bound.comes_to(side, forecast, units.value())
}

spec fn is_limit_of(limit: Limit, row: LimitRow, forecast: Number) -> Bool {
  is_end_of(limit.min, row.min, :min, forecast) and is_end_of(limit.max, row.max, :max, forecast)
}

// Each row's limit is on the entry with that name, and goes by that entry's own forecast. There are
// no others.
spec fn are_limits_of(limits: Limits, entries: [Entry], rows: [LimitRow]) -> Bool {
  (every row in rows {
    any at, entry in entries {
      entry.name == row.name
        and limits.get(at) is some(limit)
        and is_limit_of(limit, row, entry.forecast)
    }
  })
    and every at, limit in limits {
      0 <= at < entries.size and any row in rows {
        entries[at].name == row.name and is_limit_of(limit, row, entries[at].forecast)
      }
    }
}

spec fn have_good_names(entries: [Entry], rows: [LimitRow]) -> Bool {
  rows.all_distinct(row => row.name) and every row in rows {
    any entry in entries { entry.name == row.name }
  }
}

spec fn has_percentage(row: LimitRow) -> Bool {
  row.min is some(:percent(_)) or row.max is some(:percent(_))
}

// The figure keeps the row as it's written, with no percentage rounded.
spec fn keeps_row(row: LimitRow, forecast: Number, figure: Int, parts: Int) -> Bool {
  (if row.min is some(low) { low.allows(:min, forecast, figure, parts) })
    and (if row.max is some(high) { high.allows(:max, forecast, figure, parts) })
}

// The figures are in `parts`ths of a unit, so they can stand for any fractions.
spec fn keeps_rows(entries: [Entry], rows: [LimitRow], figures: [Int], parts: Int) -> Bool {
  parts > 0 and figures.size == entries.size and every row in rows {
    every at, entry in entries {
      if entry.name == row.name { keeps_row(row, entry.forecast, figures[at], parts) }
    }
  }
}

// The figures show that the rows can be kept. If any row has a percentage they have to be whole,
// since there may be no whole number between two percentages.
spec fn is_witness(entries: [Entry], rows: [LimitRow], figures: [Int], parts: Int) -> Bool {
  keeps_rows(entries, rows, figures, parts)
    and (parts == 1 or every row in rows { not has_percentage(row) })
}

// A clash's message speaks of the entries below, so it's only given to an entry that has some.
spec fn only_parents_clash(mistakes: [(Size, Mistake)], input: Hierarchy) -> Bool {
  every found in mistakes {
    if found.1 is :max_too_low(name, _, _) | :min_too_high(name, _, _) {
      any at, entry in input.entries { entry.name == name and not input.tree.is_store(at) }
    }
  }
}
