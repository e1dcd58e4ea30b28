// The limits that a planner puts on entries' figures, and the room that they leave.
import big { Integer }
import ./tree { Tree }

// Both ends are in whole units, and none is no limit.
pub data Limit { min: Integer?, max: Integer? } where are_in_order(min, max)

// The key is an entry's number in the tree.
pub type Limits = Map<Int, Limit>

pub fn are_in_order(low: Integer?, high: Integer?) -> Bool {
  not (low is some(least) and high is some(most) and least.compare(most) > 0)
}

pub fn limit_of(limits: Limits, entry: Int) -> Limit {
  limits.get(entry) else Limit { min: none, max: none }
}

// `unit` is how much of `figure` makes one unit.
pub spec fn Limit.is_kept_by(self, figure: Int, unit: Int) -> Bool {
  (if @min is some(low) { low.value() * unit <= figure })
    and (if @max is some(high) { figure <= high.value() * unit })
}

pub spec fn keeps_limits(limits: Limits, figures: [Int], unit: Int) -> Bool {
  every entry, limit in limits {
    0 <= entry < figures.size and limit.is_kept_by(figures[entry], unit)
  }
}

// What an entry needs and what it allows, in whole units. `most` is none if it allows any amount.
pub data Range { least: Integer, most: Integer? }

pub fn Range.clashes(self) -> Bool { not are_in_order(@least, @most) }

// Returns the sum of the children's ranges. A store needs 0 and allows any amount.
pub fn range_below(tree: Tree, ranges: [Range], entry: Int) -> Range {
  zero = Integer.from_int(0)
  var sum = Range { least: zero, most: if tree.is_store(entry) { none } else { zero } }
  for child in ranges[tree.first_child(entry)..tree.children_end(entry)] {
    sum.least = sum.least.add(child.least)
    sum.most = if sum.most is some(so_far) and child.most is some(most) {
      so_far.add(most)
    } else {
      none
    }
  }

  sum
}

pub fn ranges_of(tree: Tree, limits: Limits) -> List<Range> {
  var ranges = List.filled(tree.size(), Range { least: Integer.from_int(0), most: none })
  for entry in reverse 0..tree.size() {
    var range = range_below(tree, ranges, entry)
    limit = limit_of(limits, entry)
    if limit.min is some(low) and low.compare(range.least) > 0 { range.least = low }
    if limit.max is some(high) and are_in_order(high, range.most) { range.most = high }
    ranges[entry] = range
  }

  ranges
}
