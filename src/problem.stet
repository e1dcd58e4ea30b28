// The least-squares problem, what its best fit is, and a check that recognizes it.
import big { Integer }
import ./tree { Tree, values }

part proofs/problem

// A fit is within 10^-18 of a unit of the best one.
pub const accurate_places = 18

// Forecasts and figures are whole numbers of *ticks*, and `unit` is how many ticks make one unit.
// The weights are whole too, since multiplying all of them by one number changes nothing.
pub data Problem { tree: Tree, unit: Integer, forecasts: List<Integer>, weights: List<Integer> }
  where forecasts.size == tree.size()
    and weights.size == tree.size()
    and unit.sign() > 0
    and weights.all(weight => weight.sign() > 0)

// The figures add up, and no store is below zero.
pub spec fn is_allowed(tree: Tree, figures: [Int]) -> Bool {
  tree.adds_up(figures) and every entry in 0..tree.size() {
    if tree.is_store(entry) { figures[entry] >= 0 }
  }
}

// The sum of each squared change times its weight, over the first `count` entries. The figures are
// in `parts`ths of a tick, so they can stand for any fractions.
pub spec fn Problem.misfit(self, figures: [Int], parts: Int, count: Int) -> Int {
  if not 0 < count <= min(@tree.size(), figures.size) { return 0 }
  change = figures[count - 1] - parts * @forecasts[count - 1].value()
  @misfit(figures, parts, count - 1) + @weights[count - 1].value() * change * change
}

// `rival`, which is in `parts`ths of a tick, is allowed and fits at least as well as `figures`.
pub spec fn Problem.is_as_good(self, rival: [Int], parts: Int, figures: [Int]) -> Bool {
  count = @tree.size()
  parts > 0
    and is_allowed(@tree, rival)
    and @misfit(rival, parts, count) <= parts * parts * @misfit(figures, 1, count)
}

// Each of `rival`'s figures is within 10^-18 of a unit of the one in `figures`.
pub spec fn Problem.is_near(self, rival: [Int], parts: Int, figures: [Int]) -> Bool {
  rival.size == figures.size and every entry in 0..figures.size {
    (rival[entry] - parts * figures[entry]).abs() * 1_000_000_000_000_000_000
      <= parts * @unit.value()
  }
}

// Whatever fits at least as well is all but the same. That includes the exact best fit.
pub spec fn Problem.is_best_fit(self, figures: [Int]) -> Bool {
  every rival: [Int] {
    every parts: Int {
      if @is_as_good(rival, parts, figures) { @is_near(rival, parts, figures) }
    }
  }
}

// Returns an entry's change times its weight.
fn Problem.pull(self, figures: [Integer], entry: Int) -> Integer {
  claim result.value() == @pulls(values(figures))[entry]

  figures[entry].sub(@forecasts[entry]).mul(@weights[entry])
}

// Returns each entry's pull plus those of all the entries above it. For a store, that's half the
// rate at which the misfit grows as the store's figure does.
fn Problem.slopes(self, figures: [Integer]) -> List<Integer> {
  proved require figures.size == @tree.size()
  claim are_slopes(@tree, values(result), @pulls(values(figures)))

  var slopes: List<Integer> = [@pull(figures, 0)]
  for parent in 0..@tree.size() {
    invariant slopes.size == @tree.starts[parent]
    invariant slopes[0].value() == @pulls(values(figures))[0]
    invariant every done in 0..parent {
      @tree.children_end(done) <= slopes.size
        and passes_slope(@tree, values(slopes), @pulls(values(figures)), done)
    }

    first = @tree.first_child(parent)
    children = List.filled_by(
      @tree.children_end(parent) - first,
      at => slopes[parent].add(@pull(figures, first + at)),
    )
    proof passes_after_append(
      @tree,
      values(slopes),
      values(children),
      @pulls(values(figures)),
      parent,
    )
    prove values(slopes + children) == values(slopes) + values(children)
    slopes.append(children)
  }

  slopes
}

// Checks that no store would improve the fit by moving: its slope is all but flat, or else it's at
// zero and would only gain by going lower. These are the Karush-Kuhn-Tucker conditions.
pub fn Problem.is_settled(self, figures: [Integer]) -> Bool {
  proved require is_allowed(@tree, values(figures))
  claim if result { @is_best_fit(values(figures)) }

  count = @tree.size()
  divisor = Integer.from_int(10.pow(accurate_places)).mul_int(count + 1)
  tolerance = @unit.div_rounded(divisor, :floor) else panic("the divisor is positive")
  slopes = @slopes(figures)
  for entry, slope in slopes {
    is_held_at_zero = figures[entry].is_zero() and slope.sign() > 0
    if @tree.is_store(entry) and not is_held_at_zero and slope.abs().compare(tolerance) > 0 {
      return false
    }
  }

  proof settled_is_best(self, values(figures), values(slopes), tolerance.value())
  true
}
