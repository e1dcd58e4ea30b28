// Turns fractional figures into whole units that still add up.
//
// A fractional figure is a whole number of *ticks*, and `unit` is how many ticks make one unit.
import big { Integer }
import ./tree { Tree, total, values }

part proofs/rounding

// Remainders are compared to 12 decimal places. The solver's error is far smaller than that, so
// a tie in the exact best fit is a tie here too.
const remainder_steps = 1_000_000_000_000

// `whole` is `ticks` rounded up or down. If `ticks` is a whole number of units, it's that number.
pub spec fn is_rounding(whole: Int, ticks: Int, unit: Int) -> Bool {
  ticks - unit < whole * unit < ticks + unit
}

fn round_down(ticks: Integer, unit: Integer) -> Integer {
  proved require unit.value() > 0
  claim ticks.value() - unit.value() < result.value() * unit.value() <= ticks.value()

  ticks.div_rounded(unit, :floor) else panic("a unit isn't zero")
}

// Returns what rounding down would drop, from 0 to `remainder_steps`.
fn remainder(ticks: Integer, unit: Integer) -> Int {
  division = ticks.div_rem_floor(unit) else panic("a unit isn't zero")
  division.remainder.mul_int(remainder_steps).div_rounded(unit, :half_up)?.to_int()
    else panic("a remainder is less than a unit")
}

// Rounds to the nearest unit, and a half goes up.
fn round_nearest(ticks: Integer, unit: Integer) -> Integer {
  proved require unit.value() > 0
  claim is_rounding(result.value(), ticks.value(), unit.value())

  whole = round_down(ticks, unit)
  if 2 * remainder(ticks, unit) >= remainder_steps { whole.add_int(1) } else { whole }
}

// Returns each part's position, with the largest remainder first. Ties keep their order.
fn by_remainder(parts: [Integer], unit: Integer) -> List<Int> {
  claim every at in result { 0 <= at < parts.size }
  claim every at in 0..parts.size { result.has(at) }

  remainders = parts.map(part => remainder(part, unit))
  var order = List.filled_by(parts.size, at => at)
  order.sort_by_int(at => -remainders[at])
  order
}

// Shares `whole` among the parts. Each is rounded down, and the units that are left over go to
// those with the largest remainders.
fn share_out(whole: Integer, parts: [Integer], unit: Integer) -> List<Integer> {
  proved require unit.value() > 0
  proved require is_rounding(whole.value(), values(parts).sum(), unit.value())
  claim result.size == parts.size and values(result).sum() == whole.value()
  claim every at in 0..parts.size {
    is_rounding(result[at].value(), parts[at].value(), unit.value())
  }

  var shares = parts.map(part => round_down(part, unit))
  var spare = whole.sub(total(shares))
  proof none_above(values(shares), values(parts), unit.value())

  order = by_remainder(parts, unit)
  for turn, at in order {
    invariant shares.size == parts.size and spare.value() >= 0
    invariant values(shares).sum() + spare.value() == whole.value()
    invariant every i in 0..parts.size {
      is_rounding(shares[i].value(), parts[i].value(), unit.value())
    }

    invariant spare.value() == 0
      or every i in order[..turn] { shares[i].value() * unit.value() >= parts[i].value() }

    if not spare.is_zero() and shares[at].mul(unit).compare(parts[at]) < 0 {
      shares[at] = shares[at].add_int(1)
      spare = spare.sub_int(1)
    }
  }

  // If a unit were still left, every part would be rounded up, and `whole` would be too large.
  prove spare.value() == 0 by {
    if spare.value() > 0 { none_below(values(shares), values(parts), unit.value()) }
  }

  shares
}

// Rounds the company's figure to the nearest unit, and shares it out level by level.
pub fn round_to_units(tree: Tree, fractional: [Integer], unit: Integer) -> List<Integer> {
  proved require unit.value() > 0 and tree.adds_up(values(fractional))
  claim tree.adds_up(values(result))
  claim every entry in 0..tree.size() {
    is_rounding(result[entry].value(), fractional[entry].value(), unit.value())
  }

  var wholes: List<Integer> = [round_nearest(fractional[0], unit)]
  for entry in 0..tree.size() {
    // So this entry's children are the next to be appended.
    invariant wholes.size == tree.starts[entry]
    invariant every done in 0..entry {
      tree.children_end(done) <= wholes.size and tree.adds_up_at(values(wholes), done)
    }

    invariant every i in 0..wholes.size {
      is_rounding(wholes[i].value(), fractional[i].value(), unit.value())
    }

    if tree.is_store(entry) { continue }
    children = fractional[tree.first_child(entry)..tree.children_end(entry)]
    shares = share_out(wholes[entry], children, unit)
    proof adds_up_after_append(tree, values(wholes), values(shares), entry)
    wholes.append(shares)
  }

  wholes
}
