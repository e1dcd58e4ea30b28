// Gives each row of a limits file to the entry that it names, and refuses limits that clash.
import ./hierarchy { Hierarchy }
import ./limits { Limits, is_possible, range_below, ranges_of }
import ./mistakes { Malformed, Mistake }
import ./problem { is_allowed }
import ./sheet { Entry, LimitRow }
import ./tree { Tree }

// Each row's limit is on the entry with that name, and there are no others.
spec fn are_limits_of(limits: Limits, entries: [Entry], rows: [LimitRow]) -> Bool {
  (every row in rows {
    any at, entry in entries { entry.name == row.name and limits.get(at) == row.limit }
  })
    and every at, limit in limits {
      0 <= at < entries.size
        and any row in rows { entries[at].name == row.name and limit == row.limit }
    }
}

spec fn have_good_names(entries: [Entry], rows: [LimitRow]) -> Bool {
  rows.all_distinct(row => row.name) and every row in rows {
    any entry in entries { entry.name == row.name }
  }
}

// The figures are in `parts`ths of a unit, so they can stand for any fractions.
spec fn keeps_rows(entries: [Entry], rows: [LimitRow], figures: [Int], parts: Int) -> Bool {
  parts > 0 and figures.size == entries.size and every row in rows {
    every at, entry in entries {
      if entry.name == row.name { row.limit.is_kept_by(figures[at], parts) }
    }
  }
}

// `named` has the numbers of the first rows' entries, which are all different.
spec fn are_named(named: [Int], entries: [Entry], rows: [LimitRow]) -> Bool {
  named.size <= rows.size and every at in 0..named.size {
    0 <= named[at] < entries.size
      and entries[named[at]].name == rows[at].name
      and every earlier in 0..at { named[earlier] != named[at] }
  }
}

// Returns the number of each row's entry. Each name has to be an entry's, and may appear once.
fn find_entries(entries: [Entry], rows: [LimitRow]) -> List<Int> {
  claim if succeeds {
    result.size == rows.size and are_named(result, entries, rows)
  }

  claim if have_good_names(entries, rows) { succeeds }

  var numbers = Map<Text, Int>()
  for at, entry in entries {
    invariant every name, done in numbers { 0 <= done < at and entries[done].name == name }
    invariant every done in 0..at { numbers.has(entries[done].name) }

    numbers[entry.name] = at
  }

  var named = List<Int>(), found = List<(Size, Mistake)>(), lines = Map<Int, Size>()
  for at, row in rows {
    invariant if found.is_empty() { named.size == at and are_named(named, entries, rows) }
    invariant every entry: Int { lines.has(entry) == named.has(entry) }
    invariant if have_good_names(entries, rows) { found.is_empty() }

    if numbers.get(row.name) is some(entry) {
      if lines.get(entry) is some(first) {
        found.push((row.line, :repeated_name(row.name, first)))
      } else {
        lines[entry] = row.line
      }

      named.push(entry)
    } else {
      found.push((row.line, :unknown_name(row.name)))
    }
  }

  if not found.is_empty() { fail Malformed { mistakes: found } }
  named
}

// Returns a mistake for each entry that clashes and has no clash anywhere below it. Its children
// then need no more than they allow, so one of its own limits is at fault, and it has a row.
fn find_clashes(
  tree: Tree,
  limits: Limits,
  rows: [LimitRow],
  named: [Int],
) -> List<(Size, Mistake)> {
  claim every figures: [Int] {
    every parts: Int {
      if is_possible(tree, limits, figures, parts) { result.is_empty() }
    }
  }

  ranges = ranges_of(tree, limits)
  var has_clash_below = List.filled(tree.size(), false)
  for entry in reverse 0..tree.size() {
    for child in tree.first_child(entry)..tree.children_end(entry) {
      if has_clash_below[child] or ranges[child].clashes() { has_clash_below[entry] = true }
    }
  }

  var found = List<(Size, Mistake)>()
  for at, row in rows {
    entry = named[at]
    if not ranges[entry].clashes() or has_clash_below[entry] { continue }
    below = range_below(tree, ranges, entry)
    if row.limit.max is some(high) and high.compare(below.least) < 0 {
      found.push((row.line, :max_too_low(row.name, high, below.least)))
    } else {
      (some(low), some(most)) = (row.limit.min, below.most) else panic("its min is the clash")
      found.push((row.line, :min_too_high(row.name, low, most)))
    }
  }

  found
}

pub fn link(input: Hierarchy, rows: [LimitRow]) -> Limits {
  // No limit is dropped, changed or put on another entry.
  claim if succeeds { are_limits_of(result, input.entries, rows) }

  // Limits that some figures could keep aren't refused.
  claim every figures: [Int] {
    every parts: Int {
      if have_good_names(input.entries, rows)
          and is_allowed(input.tree, figures)
          and keeps_rows(input.entries, rows, figures, parts) {
        succeeds
      }
    }
  }

  named = find_entries(input.entries, rows)
  var linked = Limits()
  for at, row in rows {
    invariant every entry, limit in linked {
      any done in 0..at { named[done] == entry and rows[done].limit == limit }
    }

    linked[named[at]] = row.limit
  }

  clashes = find_clashes(input.tree, linked, rows, named)
  if not clashes.is_empty() { fail Malformed { mistakes: clashes } }
  linked
}
