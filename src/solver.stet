// Finds the best fit.
//
// A *price* is how hard the entries above an entry push its figure up. If it's known which entries
// are held at zero or at a limit, each figure is a linear function of its price. One pass up the
// tree finds those functions, and one pass down finds the prices.
//
// With no limits, raising a store to zero can only push the other stores down. So a store that
// comes out negative is zero in the best fit too, and is never released once it's held. With
// limits, holds.stet finds the entries that are held.
import big { Integer }
import ./holds
import ./limits { Limits, Range, keeps_limits, ranges_of }
import ./number { Number }
import ./problem { Problem, accurate_places }
import ./tree { is_allowed, total, values }

// The solver's two ways to find the best fit. Each needs its own precision.
type Method = without_limits | within_limits

fn method_for(limits: Limits) -> Method {
  if limits.is_empty() { :without_limits } else { :within_limits }
}

// Returns how many decimal places a tick needs for `best_fit` to be accurate enough. There's a
// weight for each entry, and `forecast_of` gives an entry's forecast in units.
pub fn places_needed(weights: [Integer], limits: Limits, forecast_of: fn(Int) -> Number) -> Size {
  match method_for(limits) {
    :without_limits => places_without_limits(weights)
    :within_limits => {
      // There are no ticks yet, so this ceiling is worked out in whole units.
      sizes = List.filled_by(weights.size, entry => whole_size_above(forecast_of(entry)))
      places_within_limits(weights, ceiling_of(sizes, Integer.from_int(1), limits))
    }
  }
}

// Rounding can take up to a half off the forecast's size, and the added unit makes up for that.
fn whole_size_above(forecast: Number) -> Integer { forecast.rounded(0).digits.abs().add_int(1) }

// Each division is off by up to a tick. A parent adds up its stores' errors, and its weight
// magnifies them in their slopes, so a slope may be off by a few times `entries * total weight`. A
// store that such an error holds at zero can magnify it as much again. The check of the answer
// needs one more factor of `entries`.
fn places_without_limits(weights: [Integer]) -> Size {
  growth = total(weights).mul_int(100 * weights.size)
  accurate_places + growth.mul(growth).mul_int(weights.size + 1).decimal().size
}

// `ceiling` is in units.
//
// A figure may be a few ticks from its limit for each bend at each level, so fewer than a few
// times `entries^2`. The check multiplies that by a slope of up to a few times `ceiling * total
// weight`, and compares it with its tolerance squared, which takes two more factors of `entries`.
fn places_within_limits(weights: [Integer], ceiling: Integer) -> Size {
  growth = total(weights).mul(ceiling).mul(Integer.from_int(weights.size + 1).pow(4)).mul_int(1000)
  2 * accurate_places + growth.decimal().size
}

// Returns a bound on every figure of the best fit, with a unit to spare if there are limits. It's
// on the same scale as `forecasts`, where `unit` makes one unit.
//
// A store is only above zero if it or an entry above it is at its min or no higher than its
// forecast, or else lowering it would fit better. So those add up to the company's figure or more.
fn ceiling_of(forecasts: [Integer], unit: Integer, limits: Limits) -> Integer {
  var ceiling = total(forecasts.map(forecast => forecast.abs())).add_int(1)
  for _, limit in limits { ceiling = ceiling.add(limit.lowest().add_int(1).mul(unit)) }

  ceiling
}

// A figure as a function of its price: `base + give * price / scale`.
data Response { base: Integer, give: Integer }

fn Response.plus(self, other: Response) -> Response {
  Response { base: @base.add(other.base), give: @give.add(other.give) }
}

// `prices` has the price that each parent gives its children.
data Fit { figures: List<Integer>, prices: List<Integer> }

// `held` has the figure at which each entry is held, or none if it's free.
type Solver { problem: read Problem, ceiling: Integer, scale: Integer, held: List<Integer?> }

fn Solver.new(problem: Problem) -> Solver {
  // No price is larger than this scale, so rounding a `give` moves a figure by less than a tick.
  ceiling = ceiling_of(problem.forecasts, problem.unit, problem.limits)
  scale = total(problem.weights).mul(ceiling)
  Solver { problem, ceiling, scale, held: List.filled(problem.tree.size(), none) }
}

fn divide(dividend: Integer, divisor: Integer) -> Integer {
  dividend.div_rounded(divisor, :half_even) else panic("every divisor is positive")
}

// Returns how many times less an entry yields to a price than its children do, times the scale.
fn Solver.stiffness(self, entry: Int, children: Response) -> Integer {
  @scale.add(children.give.mul(@problem.weights[entry]))
}

// Returns an entry's response, given the sum of its children's.
fn Solver.response(self, entry: Int, children: Response) -> Response {
  forecast = @problem.forecasts[entry]
  if @problem.tree.is_store(entry) {
    return Response { base: forecast, give: divide(@scale, @problem.weights[entry]) }
  }

  stiffness = @stiffness(entry, children)
  Response {
    base: forecast.add(divide(children.base.sub(forecast).mul(@scale), stiffness)),
    give: divide(children.give.mul(@scale), stiffness),
  }
}

// Returns, for each entry, the sum of its children's responses. A held entry has no give.
fn Solver.children_responses(self) -> List<Response> {
  shape = @problem.tree
  zero = Integer.from_int(0)
  var sums = List.filled(shape.size(), Response { base: zero, give: zero })
  for parent in reverse 0..shape.size() {
    for child in shape.first_child(parent)..shape.children_end(parent) {
      if @held[child] is some(figure) {
        if not figure.is_zero() { sums[parent].base = sums[parent].base.add(figure) }
      } else {
        sums[parent] = sums[parent].plus(@response(child, sums[child]))
      }
    }
  }

  sums
}

// Returns the price that a parent gives its children, given the sum of their responses.
fn Solver.price(self, entry: Int, received: Integer, children: Response) -> Integer {
  // An entry is only held on a stretch of its children's curve that has some give.
  if @held[entry] is some(figure) {
    return divide(figure.sub(children.base).mul(@scale), children.give)
  }

  push = received.add(@problem.weights[entry].mul(@problem.forecasts[entry].sub(children.base)))
  divide(push.mul(@scale), @stiffness(entry, children))
}

// Returns the free stores' best figures, if they may go anywhere. Parents and held stores are left
// at 0.
fn Solver.fit(self) -> Fit {
  claim result.figures.size == result.prices.size == @problem.tree.size()
  claim every entry, figure in result.figures {
    figure.sign() == 0 or @problem.tree.is_store(entry) and @held[entry] is none
  }

  shape = @problem.tree
  sums = @children_responses()
  var prices = List.filled(shape.size(), Integer.from_int(0))
  var figures = List.filled(shape.size(), Integer.from_int(0))
  for entry in 0..shape.size() {
    // Until its turn, an entry's place holds the price that its parent gave it.
    received = replace(edit prices[entry], Integer.from_int(0))
    if not shape.is_store(entry) {
      price = @price(entry, received, sums[entry])
      for child in shape.first_child(entry)..shape.children_end(entry) { prices[child] = price }
      prices[entry] = price
    } else if @held[entry] is none {
      figures[entry] = @problem.forecasts[entry].add(divide(received, @problem.weights[entry]))
    }
  }

  Fit { figures, prices }
}

fn fit_without_limits(problem: Problem) -> Fit {
  claim is_allowed(problem.tree, values(result.figures))
  claim terminates

  var solver = Solver.new(problem), fit = solver.fit()
  while fit.figures.any(figure => figure.sign() < 0) {
    invariant every entry, figure in fit.figures {
      figure.sign() == 0 or problem.tree.is_store(entry) and solver.held[entry] is none
    }

    // Each round holds at least one more store.
    decreases solver.held.count(held => held is none)

    spec free = solver.held.count(held => held is none)

    // A store that's at zero is held too. Far down a deep tree, a negative figure can be smaller
    // than a tick, and finding those stores a few at a time would take a round for each few.
    for entry, figure in fit.figures {
      invariant solver.held.count(held => held is none)
        <= free - Int(any done in 0..entry { fit.figures[done].sign() < 0 })

      if problem.tree.is_store(entry) and figure.sign() <= 0 {
        solver.held[entry] = Integer.from_int(0)
      }
    }

    fit = solver.fit()
  }

  problem.tree.add_up(edit fit.figures)
  fit
}

fn nearest_in(range: Range, unit: Integer, figure: Integer) -> Integer {
  least = range.least.mul(unit)
  if figure.compare(least) < 0 { return least }
  if range.most?.mul(unit) is some(most) and figure.compare(most) > 0 { most } else { figure }
}

// The solver's rounding can leave a figure a few ticks past a limit. This moves each one into its
// range, from the company down, and has the first children with room make up the difference.
fn move_into_ranges(problem: Problem, edit figures: [Integer]) {
  (shape, ranges) = (problem.tree, ranges_of(problem.tree, problem.limits))
  for entry, range in ranges {
    figures[entry] = nearest_in(range, problem.unit, figures[entry])
  }

  for parent in 0..shape.size() {
    if shape.is_store(parent) { continue }
    (first, end) = (shape.first_child(parent), shape.children_end(parent))
    var spare = figures[parent].sub(total(figures[first..end]))
    for child in first..end {
      if spare.is_zero() { break }
      wanted = figures[child].add(spare)
      figures[child] = nearest_in(ranges[child], problem.unit, wanted)
      spare = wanted.sub(figures[child])
    }
  }
}

fn fit_within_limits(problem: Problem) -> Fit {
  claim is_allowed(problem.tree, values(result.figures))
  claim keeps_limits(problem.limits, values(result.figures), problem.unit.value())
  claim terminates

  var solver = Solver.new(problem)
  solver.held = holds.find(problem, solver.ceiling, solver.scale)
  var fit = solver.fit()
  for entry, held in solver.held {
    if held is some(figure) { fit.figures[entry] = figure }
  }

  problem.tree.add_up(edit fit.figures)
  move_into_ranges(problem, edit fit.figures)

  // The parents are sums already, and adding them up again is what proves it.
  problem.tree.add_up(edit fit.figures)
  if not problem.is_within_limits(fit.figures) { panic("the solver broke a limit") }
  fit
}

// The limits mustn't clash. The problem's unit has to have at least `places_needed` places.
pub fn best_fit(problem: Problem) -> List<Integer> {
  claim is_allowed(problem.tree, values(result))
  claim keeps_limits(problem.limits, values(result), problem.unit.value())
  claim problem.is_best_fit(values(result))
  claim terminates

  fit = match method_for(problem.limits) {
    :without_limits => fit_without_limits(problem)
    :within_limits => fit_within_limits(problem)
  }

  if not problem.is_settled(fit.figures, fit.prices) { panic("the solver missed the best fit") }
  fit.figures
}
