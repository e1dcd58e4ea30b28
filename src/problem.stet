// The least-squares problem, what its best fit is, and a check that recognizes it.
import big { Integer }
import ./limits { Limits, are_in_order, keeps_limits, limit_of }
import ./tree { Tree, is_allowed, none_is_negative, values }

part proofs/problem

// A fit is within 10^-18 of a unit of the best one.
pub const accurate_places = 18

// Forecasts and figures are whole numbers of *ticks*, and `unit` is how many ticks make one unit.
// The weights are whole too, since multiplying all of them by one number changes nothing.
// The limits are in units.
pub data Problem {
  tree: Tree,
  unit: Integer,
  forecasts: List<Integer>,
  weights: List<Integer>,
  limits: Limits = Limits(),
}
  where forecasts.size == tree.size()
    and weights.size == tree.size()
    and unit.sign() > 0
    and weights.all(weight => weight.sign() > 0)

// The sum of each squared change times its weight, over the first `count` entries. The figures are
// in `parts`ths of a tick, so they can stand for any fractions.
pub spec fn Problem.misfit(self, figures: [Int], parts: Int, count: Int) -> Int {
  if not 0 < count <= min(@tree.size(), figures.size) { return 0 }
  change = figures[count - 1] - parts * @forecasts[count - 1].value()
  @misfit(figures, parts, count - 1) + @weights[count - 1].value() * change * change
}

// `rival`, which is in `parts`ths of a tick, is allowed, keeps every limit and fits at least as
// well as `figures`.
pub spec fn Problem.is_as_good(self, rival: [Int], parts: Int, figures: [Int]) -> Bool {
  count = @tree.size()
  parts > 0
    and is_allowed(@tree, rival)
    and keeps_limits(@limits, rival, parts * @unit.value())
    and @misfit(rival, parts, count) <= parts * parts * @misfit(figures, 1, count)
}

// Each of `rival`'s figures is within 10^-18 of a unit of the one in `figures`.
pub spec fn Problem.is_near(self, rival: [Int], parts: Int, figures: [Int]) -> Bool {
  rival.size == figures.size and every entry in 0..figures.size {
    (rival[entry] - parts * figures[entry]).abs() * 1_000_000_000_000_000_000
      <= parts * @unit.value()
  }
}

// Whatever fits at least as well is all but the same. That includes the exact best fit.
pub spec fn Problem.is_best_fit(self, figures: [Int]) -> Bool {
  every rival: [Int] {
    every parts: Int {
      if @is_as_good(rival, parts, figures) { @is_near(rival, parts, figures) }
    }
  }
}

// Returns the least that an entry's own limit lets its figure be, in ticks.
pub fn Problem.lowest(self, entry: Int) -> Integer { limit_of(@limits, entry).lowest().mul(@unit) }

// Returns an entry's max in ticks, if it has one.
pub fn Problem.highest(self, entry: Int) -> Integer? { limit_of(@limits, entry).max?.mul(@unit) }

// Checks that no figure is below zero, or outside its limits.
pub fn Problem.is_within_limits(self, figures: [Integer]) -> Bool {
  claim if result {
    keeps_limits(@limits, values(figures), @unit.value())
      and every figure in figures { figure.value() >= 0 }
  }

  figures.all(figure => figure.sign() >= 0) and @limits.all((entry, _) => {
    figures.get(entry) is some(figure)
      and are_in_order(@lowest(entry), figure)
      and are_in_order(figure, @highest(entry))
  })
}

// Checks that the entry has all but nothing to gain by moving: its slope is all but flat, or else
// it's all but at the limit that lies downhill.
fn Problem.is_at_rest(
  self,
  entry: Int,
  figure: Integer,
  slope: Integer,
  tolerance: Integer,
) -> Bool {
  proved require tolerance.value() >= 0
  claim if result {
    @rests(entry, figure.value(), slope.value(), tolerance.value())
  }

  if slope.abs().compare(tolerance) <= 0 { return true }
  limit = if slope.sign() > 0 { some(@lowest(entry)) } else { @highest(entry) }
  limit is some(end)
    and figure.sub(end).mul(slope).mul_int(2).compare(tolerance.mul(tolerance)) <= 0
}

// Returns half the rate at which the misfit grows with an entry's figure, if the entry is paid the
// price `received` for it and pays its children its own price. Over figures that add up, those
// payments cancel out.
fn Problem.slope(
  self,
  figures: [Integer],
  prices: [Integer],
  entry: Int,
  received: Integer,
) -> Integer {
  proved require figures.size == prices.size == @tree.size() and 0 <= entry < figures.size
  claim result.value()
    == @pulls(values(figures))[entry] - received.value() + paid(@tree, values(prices))[entry]

  slope = figures[entry].sub(@forecasts[entry]).mul(@weights[entry]).sub(received)
  if @tree.is_store(entry) { slope } else { slope.add(prices[entry]) }
}

// Checks that no entry would improve the fit by moving. These are the Karush-Kuhn-Tucker
// conditions. `prices` has each parent's price, and any that pass show that the fit is the best.
pub fn Problem.is_settled(self, figures: [Integer], prices: [Integer]) -> Bool {
  require prices.size == @tree.size()
  proved require is_allowed(@tree, values(figures))
  claim if result { @is_best_fit(values(figures)) }

  count = @tree.size()
  divisor = Integer.from_int(10.pow(accurate_places)).mul_int(count + 1)
  tolerance = @unit.div_rounded(divisor, :floor) else panic("the divisor is positive")
  if not @is_at_rest(0, figures[0], @slope(figures, prices, 0, Integer.from_int(0)), tolerance) {
    return false
  }

  for parent in 0..count {
    invariant @all_rest(values(figures), values(prices), tolerance.value(), @tree.starts[parent])

    for child in @tree.first_child(parent)..@tree.children_end(parent) {
      invariant @all_rest(values(figures), values(prices), tolerance.value(), child)

      slope = @slope(figures, prices, child, prices[parent])
      prove @tree.is_child(child, parent) and @tree.parent_of(child) == parent
      prove slope.value() == @slopes(values(figures), values(prices))[child]
      if not @is_at_rest(child, figures[child], slope, tolerance) { return false }
    }
  }

  proof settled_is_best(self, values(figures), values(prices), tolerance.value())
  true
}
