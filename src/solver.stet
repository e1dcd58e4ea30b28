// Finds the best fit.
//
// A *price* is how hard the entries above an entry push its figure up. If it's known which stores
// are held at zero, each figure is a linear function of its price. One pass up the tree finds those
// functions, and one pass down finds the prices.
//
// Raising a store to zero can only push the other stores down. So a store that comes out negative
// is zero in the best fit too, and is never released once it's held.
import big { Integer }
import ./problem { Problem, accurate_places, is_allowed }
import ./tree { total, values }

// Returns how many decimal places a tick needs for the solver to be accurate enough.
//
// Each division is off by up to a tick. A parent adds up its stores' errors, and its weight
// magnifies them in their slopes, so a slope may be off by a few times `entries * total weight`. A
// store that such an error holds at zero can magnify it as much again. The check of the answer
// needs one more factor of `entries`.
pub fn places_needed(weights: [Integer]) -> Size {
  growth = total(weights).mul_int(100 * weights.size)
  accurate_places + growth.mul(growth).mul_int(weights.size + 1).decimal().size
}

// A figure as a function of its price: `base + give * price / scale`.
data Response { base: Integer, give: Integer }

fn Response.plus(self, other: Response) -> Response {
  Response { base: @base.add(other.base), give: @give.add(other.give) }
}

// `prices` has the price that each parent gives its children.
data Fit { figures: List<Integer>, prices: List<Integer> }

type Solver { problem: read Problem, scale: Integer, is_held: List<Bool> }

fn Solver.new(problem: Problem) -> Solver {
  // No price is larger than this scale, so rounding a `give` moves a figure by less than a tick.
  sizes = problem.forecasts.map(forecast => forecast.abs())
  scale = total(problem.weights).mul(total(sizes).add_int(1))
  Solver { problem, scale, is_held: List.filled(problem.tree.size(), false) }
}

fn divide(dividend: Integer, divisor: Integer) -> Integer {
  dividend.div_rounded(divisor, :half_even) else panic("every divisor is positive")
}

// Returns how many times less an entry yields to a price than its children do, times the scale.
fn Solver.stiffness(self, entry: Int, children: Response) -> Integer {
  @scale.add(children.give.mul(@problem.weights[entry]))
}

// Returns an entry's response, given the sum of its children's.
fn Solver.response(self, entry: Int, children: Response) -> Response {
  forecast = @problem.forecasts[entry]
  if @problem.tree.is_store(entry) {
    return Response { base: forecast, give: divide(@scale, @problem.weights[entry]) }
  }

  stiffness = @stiffness(entry, children)
  Response {
    base: forecast.add(divide(children.base.sub(forecast).mul(@scale), stiffness)),
    give: divide(children.give.mul(@scale), stiffness),
  }
}

// Returns, for each entry, the sum of its children's responses. A held store doesn't count.
fn Solver.children_responses(self) -> List<Response> {
  shape = @problem.tree
  zero = Integer.from_int(0)
  var sums = List.filled(shape.size(), Response { base: zero, give: zero })
  for parent in reverse 0..shape.size() {
    for child in shape.first_child(parent)..shape.children_end(parent) {
      if not @is_held[child] {
        sums[parent] = sums[parent].plus(@response(child, sums[child]))
      }
    }
  }

  sums
}

// Returns the stores' best figures if those that aren't held may go negative. Parents are left
// at 0.
fn Solver.fit(self) -> Fit {
  claim result.figures.size == result.prices.size == @problem.tree.size()
  claim every entry, figure in result.figures {
    figure.sign() == 0 or @problem.tree.is_store(entry) and not @is_held[entry]
  }

  shape = @problem.tree
  sums = @children_responses()
  var prices = List.filled(shape.size(), Integer.from_int(0))
  var figures = List.filled(shape.size(), Integer.from_int(0))
  for entry in 0..shape.size() {
    forecast = @problem.forecasts[entry]
    weight = @problem.weights[entry]

    // Until its turn, an entry's place holds the price that its parent gave it.
    received = replace(edit prices[entry], Integer.from_int(0))
    if not shape.is_store(entry) {
      push = received.add(weight.mul(forecast.sub(sums[entry].base)))
      price = divide(push.mul(@scale), @stiffness(entry, sums[entry]))
      for child in shape.first_child(entry)..shape.children_end(entry) { prices[child] = price }
      prices[entry] = price
    } else if not @is_held[entry] {
      figures[entry] = forecast.add(divide(received, weight))
    }
  }

  Fit { figures, prices }
}

fn fit_without_limits(problem: Problem) -> Fit {
  claim is_allowed(problem.tree, values(result.figures))
  claim terminates

  var solver = Solver.new(problem), fit = solver.fit()
  while fit.figures.any(figure => figure.sign() < 0) {
    invariant every entry, figure in fit.figures {
      figure.sign() == 0 or problem.tree.is_store(entry) and not solver.is_held[entry]
    }

    // Each round holds at least one more store.
    decreases solver.is_held.count(is_held => not is_held)

    spec free = solver.is_held.count(is_held => not is_held)

    // A store that's at zero is held too. Far down a deep tree, a negative figure can be smaller
    // than a tick, and finding those stores a few at a time would take a round for each few.
    for entry, figure in fit.figures {
      invariant solver.is_held.count(is_held => not is_held)
        <= free - Int(any done in 0..entry { fit.figures[done].sign() < 0 })

      if problem.tree.is_store(entry) and figure.sign() <= 0 { solver.is_held[entry] = true }
    }

    fit = solver.fit()
  }

  problem.tree.add_up(edit fit.figures)
  fit
}

// The problem's unit has to have at least `places_needed` places.
pub fn best_fit(problem: Problem) -> List<Integer> {
  claim is_allowed(problem.tree, values(result))
  claim problem.is_best_fit(values(result))
  claim terminates

  fit = fit_without_limits(problem)
  if not problem.is_settled(fit.figures, fit.prices) { panic("the solver missed the best fit") }
  fit.figures
}
