// Turns fractional figures into whole units that still add up.
//
// A fractional figure is a whole number of *ticks*, and `unit` is how many ticks make one unit.
import big { Integer }
import ./problem { accurate_places }
import ./tree { Tree, total, values }

part proofs/rounding

// Remainders are compared to 12 decimal places. The solver's error is far smaller than that, but it
// can tip a remainder to the next step. So those that are a step apart count as tied too.
const remainder_steps = 1_000_000_000_000

// `whole` is `ticks` rounded up or down. If `ticks` is a whole number of units, it's that number.
pub spec fn is_rounding(whole: Int, ticks: Int, unit: Int) -> Bool {
  ticks - unit < whole * unit < ticks + unit
}

// `whole` is a rounding of every figure that's within 10^-18 of a unit of `ticks`, as the exact
// best fit is. So a figure that's so close to a whole number can only go to that number.
pub spec fn is_safe_rounding(whole: Int, ticks: Int, unit: Int) -> Bool {
  (unit - (whole * unit - ticks).abs()) * 1_000_000_000_000_000_000 > unit
}

fn round_down(ticks: Integer, unit: Integer) -> Integer {
  proved require unit.value() > 0
  claim ticks.value() - unit.value() < result.value() * unit.value() <= ticks.value()

  ticks.div_rounded(unit, :floor) else panic("a unit isn't zero")
}

fn round_up(ticks: Integer, unit: Integer) -> Integer {
  proved require unit.value() > 0
  claim ticks.value() <= result.value() * unit.value() < ticks.value() + unit.value()

  ticks.div_rounded(unit, :ceiling) else panic("a unit isn't zero")
}

// Returns what rounding down would drop, from 0 to `remainder_steps`.
fn remainder(ticks: Integer, unit: Integer) -> Int {
  division = ticks.div_rem_floor(unit) else panic("a unit isn't zero")
  division.remainder.mul_int(remainder_steps).div_rounded(unit, :half_up)?.to_int()
    else panic("a remainder is less than a unit")
}

// Returns each part's position, with the largest remainder first. Ties keep their order.
fn by_remainder(parts: [Integer], unit: Integer) -> List<Int> {
  claim every at in result { 0 <= at < parts.size }
  claim every at in 0..parts.size { result.has(at) }

  remainders = parts.map(part => remainder(part, unit))
  var order = List.filled_by(parts.size, at => at)
  order.sort_by_int(at => -remainders[at])

  // Each run of tied parts is ranked by its largest remainder.
  var ranks = copy remainders
  for turn in 1..order.size {
    (larger, at) = (order[turn - 1], order[turn])
    if remainders[larger] - remainders[at] <= 1 { ranks[at] = ranks[larger] }
  }

  List.filled_by(parts.size, at => at).sorted_by(at => -ranks[at])
}

spec fn sum_of_children(tree: Tree, figures: [Int], entry: Int) -> Int {
  figures[tree.first_child(entry)..tree.children_end(entry)].sum()
}

// An entry has one or two choices, and its children's choices can add up to either.
spec fn has_choices_at(tree: Tree, lows: [Int], highs: [Int], entry: Int) -> Bool {
  lows[entry] <= highs[entry] <= lows[entry] + 1
    and if not tree.is_store(entry) {
      sum_of_children(tree, lows, entry) <= lows[entry]
        and highs[entry] <= sum_of_children(tree, highs, entry)
    }
}

spec fn are_choices(tree: Tree, ticks: [Int], unit: Int, lows: [Int], highs: [Int]) -> Bool {
  lows.size == highs.size == ticks.size == tree.size() and every entry in 0..tree.size() {
    has_choices_at(tree, lows, highs, entry)
      and is_safe_rounding(lows[entry], ticks[entry], unit)
      and is_safe_rounding(highs[entry], ticks[entry], unit)
  }
}

// Returns the lowest and the highest final figure that each entry may get. They're its fractional
// figure rounded down and up, but one that may be whole in the exact best fit has to stay whole.
// That can leave its parent with only one choice too.
fn choices(tree: Tree, fractional: [Integer], unit: Integer) -> (List<Integer>, List<Integer>) {
  proved require unit.value() > 0 and tree.adds_up(values(fractional))
  claim are_choices(tree, values(fractional), unit.value(), values(result.0), values(result.1))

  error = round_down(unit, Integer.from_int(10.pow(accurate_places)))
  var lows = fractional.map(figure => round_down(figure.add(error), unit))
  var highs = fractional.map(figure => round_up(figure.sub(error), unit))
  spec goal = Goal { tree, ticks: values(fractional), unit: unit.value(), error: error.value() }
  spec var slacks: [Int] = goal.ticks.map(_ => goal.error)
  for entry in reverse 0..tree.size() {
    invariant goal.is_met_from(entry, values(lows), values(highs), slacks)

    proof a_choice_is_left(goal, entry, values(lows), values(highs), slacks)
    spec slacks = slacks.with_item_at(entry, goal.error + sum_of_children(tree, slacks, entry))
    if tree.is_store(entry) { continue }

    spec (next_lows, next_highs) = narrowed(tree, entry, values(lows), values(highs))
    (first, end) = (tree.first_child(entry), tree.children_end(entry))
    (least, most) = (total(lows[first..end]), total(highs[first..end]))
    if least.compare(lows[entry]) > 0 { lows[entry] = least }
    if most.compare(highs[entry]) < 0 { highs[entry] = most }
    prove values(lows) == next_lows
    prove values(highs) == next_highs
  }

  proof choices_are_safe(goal, values(lows), values(highs), slacks)
  (lows, highs)
}

// Shares `whole` among the parts. Each starts at its low choice, and the units that are left over
// go to those that have a higher one, in the given order.
fn share_out(whole: Integer, lows: [Integer], highs: [Integer], order: [Int]) -> List<Integer> {
  proved require lows.size == highs.size
  proved require every at in 0..lows.size {
    order.has(at) and lows[at].value() <= highs[at].value() <= lows[at].value() + 1
  }

  proved require values(lows).sum() <= whole.value() <= values(highs).sum()
  claim result.size == lows.size and values(result).sum() == whole.value()
  claim every at in 0..lows.size { lows[at].value() <= result[at].value() <= highs[at].value() }

  var shares = copy lows
  var spare = whole.sub(total(shares))
  for turn, at in order {
    invariant shares.size == lows.size and spare.value() >= 0
    invariant values(shares).sum() + spare.value() == whole.value()
    invariant every i in 0..lows.size { lows[i].value() <= shares[i].value() <= highs[i].value() }
    invariant spare.value() == 0
      or every i in order[..turn] { 0 <= i < lows.size and shares[i].value() == highs[i].value() }

    if not spare.is_zero() and shares[at].compare(highs[at]) < 0 {
      shares[at] = shares[at].add_int(1)
      spare = spare.sub_int(1)
    }
  }

  // If a unit were still left, every part would be at its high choice, and `whole` above their sum.
  prove if spare.value() > 0 { values(shares) == values(highs) }
  shares
}

// Rounds the company's figure to the nearest unit, with a half going up, and shares it out level by
// level.
pub fn round_to_units(tree: Tree, fractional: [Integer], unit: Integer) -> List<Integer> {
  proved require unit.value() > 0 and tree.adds_up(values(fractional))
  claim tree.adds_up(values(result))
  claim every entry in 0..tree.size() {
    is_safe_rounding(result[entry].value(), fractional[entry].value(), unit.value())
  }

  (lows, highs) = choices(tree, fractional, unit)
  is_half_or_more = 2 * remainder(fractional[0], unit) >= remainder_steps
  var wholes: List<Integer> = [if is_half_or_more { highs[0] } else { lows[0] }]
  for entry in 0..tree.size() {
    // So this entry's children are the next to be appended.
    invariant wholes.size == tree.starts[entry]
    invariant every done in 0..entry {
      tree.children_end(done) <= wholes.size and tree.adds_up_at(values(wholes), done)
    }

    invariant every i in 0..wholes.size { lows[i].value() <= wholes[i].value() <= highs[i].value() }

    if tree.is_store(entry) { continue }
    (first, end) = (tree.first_child(entry), tree.children_end(entry))
    order = by_remainder(fractional[first..end], unit)
    shares = share_out(wholes[entry], lows[first..end], highs[first..end], order)
    proof adds_up_after_append(tree, values(wholes), values(shares), entry)
    wholes.append(shares)
  }

  wholes
}
