// The limits that a planner puts on entries' figures, and the room that they leave.
import big { Integer }
import ./tree { Tree, is_allowed }

// Both ends are in whole units, and none is no limit. A percentage of a negative forecast can put
// the min below zero. No figure could keep such a max, so a store's limits never clash.
pub data Limit { min: Integer?, max: Integer? } where are_in_order(min, max), not is_below_zero(max)

// The key is an entry's number in the tree.
pub type Limits = Map<Int, Limit>

pub fn are_in_order(low: Integer?, high: Integer?) -> Bool {
  not (low is some(least) and high is some(most) and least.compare(most) > 0)
}

pub fn is_below_zero(end: Integer?) -> Bool {
  claim result == (end is some(units) and units.value() < 0)

  end is some(units) and units.sign() < 0
}

pub fn limit_of(limits: Limits, entry: Int) -> Limit {
  // The table and its claim both use this, so they'd share a slip in it.
  claim if limits.has(entry) {
    result == limits[entry]
  } else {
    result.min is none and result.max is none
  }

  limits.get(entry) else Limit { min: none, max: none }
}

// Returns the min, or zero if there's none or it's negative, since no figure is below zero.
pub fn Limit.lowest(self) -> Integer {
  if @min is some(low) and low.sign() > 0 { low } else { Integer.from_int(0) }
}

// `unit` is how much of `figure` makes one unit.
pub spec fn Limit.is_kept_by(self, figure: Int, unit: Int) -> Bool {
  (if @min is some(low) { low.value() * unit <= figure })
    and (if @max is some(high) { figure <= high.value() * unit })
}

pub spec fn keeps_limits(limits: Limits, figures: [Int], unit: Int) -> Bool {
  every entry, limit in limits {
    0 <= entry < figures.size and limit.is_kept_by(figures[entry], unit)
  }
}

// What an entry needs and what it allows, in whole units. `most` is none if it allows any amount.
pub data Range { least: Integer, most: Integer? }

pub fn Range.clashes(self) -> Bool { not are_in_order(@least, @most) }

pub spec fn Range.has(self, figure: Int, parts: Int) -> Bool {
  @least.value() * parts <= figure and if @most is some(most) { figure <= most.value() * parts }
}

// The figures are in `parts`ths of a unit. They add up, have no store below zero and keep every
// limit.
pub spec fn is_possible(tree: Tree, limits: Limits, figures: [Int], parts: Int) -> Bool {
  parts > 0 and is_allowed(tree, figures) and keeps_limits(limits, figures, parts)
}

// The entries from `first` on are in their ranges.
pub spec fn are_in(ranges: [Range], figures: [Int], parts: Int, first: Int) -> Bool {
  first >= 0
    and ranges.size == figures.size
    and every entry in first..ranges.size { ranges[entry].has(figures[entry], parts) }
}

// Returns the sum of the children's ranges. A store needs 0 and allows any amount.
pub fn range_below(tree: Tree, ranges: [Range], entry: Int) -> Range {
  require ranges.size == tree.size() and 0 <= entry < tree.size()
  claim if tree.is_store(entry) { result.least.value() == 0 and result.most is none }
  claim every figures: [Int] {
    every parts: Int {
      if is_allowed(tree, figures) and are_in(ranges, figures, parts, entry + 1) {
        result.has(figures[entry], parts)
      }
    }
  }

  (zero, first) = (Integer.from_int(0), tree.first_child(entry))
  var sum = Range { least: zero, most: if tree.is_store(entry) { none } else { zero } }
  for at, child in ranges[first..tree.children_end(entry)] {
    invariant if tree.is_store(entry) { sum.least.value() == 0 and sum.most is none }
    invariant every figures: [Int] {
      every parts: Int {
        if are_in(ranges, figures, parts, entry + 1) {
          sum.has(figures[first..first + at].sum(), parts)
        }
      }
    }

    sum.least = sum.least.add(child.least)
    sum.most = if sum.most is some(so_far) and child.most is some(most) {
      so_far.add(most)
    } else {
      none
    }
  }

  sum
}

pub fn ranges_of(tree: Tree, limits: Limits) -> List<Range> {
  claim result.size == tree.size()
  claim every figures: [Int] {
    every parts: Int {
      if is_possible(tree, limits, figures, parts) { are_in(result, figures, parts, 0) }
    }
  }

  var ranges = List.filled(tree.size(), Range { least: Integer.from_int(0), most: none })
  for entry in reverse 0..tree.size() {
    invariant every figures: [Int] {
      every parts: Int {
        if is_possible(tree, limits, figures, parts) { are_in(ranges, figures, parts, entry) }
      }
    }

    var range = range_below(tree, ranges, entry)
    limit = limit_of(limits, entry)
    if limit.min is some(low) and low.compare(range.least) > 0 { range.least = low }
    if limit.max is some(high) and are_in_order(high, range.most) { range.most = high }
    ranges[entry] = range
  }

  ranges
}
