// The figures and the refusals of limits as SPEC.md, README.md and NOTES.md word them, slowly and
// in exact fractions. It uses none of the program.
//
// For each choice of stores to leave at zero, and of entries to put at their min or their max, it
// solves the normal equations for the others. Of the answers that have no negative store and keep
// every limit, the best fit has the least weighted squared change.
import big { Integer }

// The limits are on the same scale as the forecast.
pub data Node {
  parent: Int?,
  forecast: Integer,
  weight: Integer,
  min: Integer? = none,
  max: Integer? = none,
}

// Each node's figure is its numerator over the one denominator.
pub data Fractions { numerators: List<Integer>, denominator: Integer }

pub fn is_store(nodes: [Node], at: Int) -> Bool { not nodes.any(node => node.parent == at) }

fn counts_toward(nodes: [Node], store: Int, at: Int) -> Bool {
  store == at or nodes[store].parent is some(parent) and counts_toward(nodes, parent, at)
}

fn share(nodes: [Node], store: Int, at: Int) -> Integer {
  Integer.from_int(Int(counts_toward(nodes, store, at)))
}

fn sum_over(count: Int, term: fn(Int) -> Integer?) -> Integer {
  var sum = Integer.from_int(0)
  for at in 0..count {
    if term(at) is some(value) { sum = sum.add(value) }
  }

  sum
}

// Gauss-Jordan elimination without fractions. Each row ends with its right-hand side. Returns none
// if one of the equations follows from the earlier ones, or contradicts them.
fn solve_equations(take rows: List<List<Integer>>) -> Fractions? {
  var previous = Integer.from_int(1)
  for step in 0..rows.size {
    pivot = copy rows[step]
    if pivot[step].is_zero() { return none }
    for at in 0..rows.size {
      if at == step { continue }
      rows[at] = List.filled_by(pivot.size, column => {
        crossed = rows[at][column].mul(pivot[step]).sub(pivot[column].mul(rows[at][step]))
        crossed.div_rounded(previous, :floor) else panic("the equations have one solution")
      })
    }

    previous = pivot[step]
  }

  numerators = rows.map(row => row[rows.size].mul_int(previous.sign()))
  Fractions { numerators, denominator: previous.abs() }
}

// `free` has the stores that aren't left at zero. Each of `pinned` is a node and the figure that it
// has to have, and adds an equation and a Lagrange multiplier.
fn fit_with(nodes: [Node], free: [Int], pinned: [(Int, Integer)]) -> Fractions? {
  normal = free.map(store => {
    weights = free.map(other => sum_over(nodes.size, at => {
      is_shared = counts_toward(nodes, store, at) and counts_toward(nodes, other, at)
      if is_shared { nodes[at].weight } else { none }
    }))

    target = sum_over(nodes.size, at => {
      if counts_toward(nodes, store, at) { nodes[at].weight.mul(nodes[at].forecast) } else { none }
    })

    weights + pinned.map(((at, _)) => share(nodes, store, at)) + [target]
  })

  solved = try solve_equations(
    normal + pinned.map(((at, figure)) => {
      free.map(store => share(nodes, store, at)) + pinned.map(_ => Integer.from_int(0)) + [figure]
    })
  )

  numerators = List.filled_by(nodes.size, at => sum_over(free.size, i => {
    if counts_toward(nodes, free[i], at) { solved.numerators[i] } else { none }
  }))

  Fractions { numerators, denominator: solved.denominator }
}

// Returns the weighted squared change, times the square of the denominator.
fn cost(nodes: [Node], fit: Fractions) -> Integer {
  sum_over(nodes.size, at => {
    fit.numerators[at].sub(nodes[at].forecast.mul(fit.denominator)).pow(2).mul(nodes[at].weight)
  })
}

fn is_allowed(nodes: [Node], fit: Fractions) -> Bool {
  for at, node in nodes {
    figure = fit.numerators[at]
    if figure.sign() < 0 { return false }
    if node.min is some(low) and figure.compare(low.mul(fit.denominator)) < 0 { return false }
    if node.max is some(high) and figure.compare(high.mul(fit.denominator)) > 0 { return false }
  }

  true
}

// Returns the best of the fits that keep the choices made so far, for the nodes before `at`.
fn best_from(nodes: [Node], at: Int, free: [Int], pinned: [(Int, Integer)]) -> Fractions? {
  some(node) = nodes.get(at) else {
    fit = try fit_with(nodes, free, pinned)
    return if is_allowed(nodes, fit) { fit } else { none }
  }

  with_it: List<Int> = if is_store(nodes, at) { free + [at] } else { free }
  var fits: List<Fractions?> = [best_from(nodes, at + 1, with_it, pinned)]
  if is_store(nodes, at) and (node.min is none or node.min?.sign() == -1) {
    fits.push(best_from(nodes, at + 1, free, pinned))
  }

  if node.min is some(low) {
    fits.push(best_from(nodes, at + 1, with_it, pinned + [(at, low)]))
  }

  if node.max is some(high) {
    fits.push(best_from(nodes, at + 1, with_it, pinned + [(at, high)]))
  }

  var best: Fractions? = none
  for fit in fits.filter_map(found => found) {
    is_worse = best is some(other)
      and cost(nodes, fit)
          .mul(other.denominator.pow(2))
          .compare(cost(nodes, other).mul(fit.denominator.pow(2)))
        >= 0
    if not is_worse { best = fit }
  }

  best
}

// Returns none if no figures could keep the limits.
pub fn exact_fit(nodes: [Node]) -> Fractions? { best_from(nodes, 0, [], []) }

// The number `digits * 10^exponent`.
pub data Value { digits: Int, exponent: Int = 0 }

pub fn Value.plain(self) -> Text { plain(Integer.from_int(@digits), @exponent) }
pub fn Value.with_exponent(self) -> Text { "{@digits}e{@exponent}" }

fn Value.in_units(self) -> Int { @digits * 10.pow(@exponent) }
fn Value.in_tenths(self) -> Int { @digits * 10.pow(@exponent + 1) }

pub fn tenths(digits: Int) -> Value { Value { digits, exponent: -1 } }

// A limit as it's written. A percentage, and the forecast that it's of, have one place at most.
pub type Written = units(Value) | percent(Value)

pub fn Written.cell(self) -> Text {
  match self {
    :units(units) => units.plain()
    :percent(percent) => "{percent.with_exponent()}%"
  }
}

// Returns the limit that a percentage stands for: the first whole number that keeps it, counting up
// for a min and down for a max.
fn units_for(percent: Value, forecast: Value, is_min: Bool) -> Int {
  product = percent.in_tenths() * forecast.in_tenths()
  var units = if is_min { -1000 } else { 1000 }
  while is_min and units * 10_000 < product { units += 1 }
  while not is_min and units * 10_000 > product { units -= 1 }
  units
}

fn Written.in_units(self, forecast: Value, is_min: Bool) -> Int {
  match self {
    :units(units) => units.in_units()
    :percent(percent) => units_for(percent, forecast, is_min)
  }
}

// A drawn entry and its row of limits. In a list of them the company is first, and each other one's
// parent is the position of an earlier one.
pub data Listed {
  parent: Int?,
  forecast: Value,
  weight: Value = Value { digits: 1 },
  min: Written? = none,
  max: Written? = none,
}

pub fn Listed.low(self) -> Int? { @min?.in_units(@forecast, is_min: true) }
pub fn Listed.high(self) -> Int? { @max?.in_units(@forecast, is_min: false) }

fn Listed.row_refusal(self) -> Text? {
  (high, forecast) = (try @high(), @forecast.plain())
  if high < 0 {
    return "a forecast of {forecast}, so its max is below zero: give it in units"
  }

  if @min is some(:percent(from)) and @max is some(:percent(to)) {
    (least, most) =
      (from.in_tenths() * @forecast.in_tenths(), to.in_tenths() * @forecast.in_tenths())
    for whole in 0..=high {
      if least <= whole * 10_000 <= most { return none }
    }

    reason = "no whole number is between its percentages: give its limits in units"
    return "a forecast of {forecast}, so {reason}"
  }

  low = try @low()
  if low > high { "a min of {low}, which is above its max of {high}" } else { none }
}

// Returns what the entry needs and what it allows, and adds the lowest clashes to `found`.
fn room_of(listed: [Listed], at: Int, edit found: List<(Int, Text)>) -> (Int, Int?) {
  found_before = found.size
  children = List.filled_by(listed.size, i => i).filter(i => listed[i].parent == at)
  below = children.map(child => room_of(listed, child, edit found))
  needed = below.sum(room => room.0)
  has_no_end = below.is_empty() or below.any(room => room.1 is none)
  allowed: Int? = if has_no_end { none } else { below.filter_map(room => room.1).sum() }

  (low, high) = (listed[at].low() else 0, listed[at].high())
  if not children.is_empty() and found.size == found_before {
    if high is some(most) and most < needed {
      found.push((at, "a max of {most}, but the entries below it need at least {needed}"))
    } else if allowed is some(most) and most < low {
      found.push((at, "a min of {low}, but the entries below it allow at most {most}"))
    }
  }

  (max(low, needed), [high, allowed].filter_map(end => end).min())
}

// Returns each entry whose limits are refused, and what it's said to have. No row may be a bad one.
pub fn refusals(listed: [Listed]) -> List<(Int, Text)> {
  var found = List<(Int, Text)>()
  for at, entry in listed {
    if entry.row_refusal() is some(reason) { found.push((at, reason)) }
  }

  if found.is_empty() { _ = room_of(listed, 0, edit found) }
  found.sorted()
}

// Returns `numerator / denominator` in units of 10^-places. A half goes up.
fn to_places(numerator: Integer, denominator: Integer, places: Size) -> Integer {
  scaled = numerator.mul(Integer.from_int(10).pow(places))
  floor(scaled.mul_int(2).add(denominator), denominator.mul_int(2))
}

fn floor(numerator: Integer, denominator: Integer) -> Integer {
  numerator.div_rounded(denominator, :floor) else panic("a denominator is positive")
}

// Returns each node and its level, in the order that's printed. `nodes` are in the file's order.
pub fn outline(nodes: [Node], parent: Int? = none, level: Int = 0) -> List<(Int, Int)> {
  children_of(nodes, parent).flat_map(at => [(at, level)] + outline(nodes, at, level + 1))
}

fn children_of(nodes: [Node], parent: Int?) -> List<Int> {
  List.filled_by(nodes.size, at => at).filter(at => nodes[at].parent == parent)
}

fn largest_tied(remainder: Int, siblings: [Int]) -> Int {
  if siblings.has(remainder + 1) { largest_tied(remainder + 1, siblings) } else { remainder }
}

// Rounds the fit as README.md and NOTES.md word it.
pub fn finals(nodes: [Node], fit: Fractions) -> List<Integer> {
  var wholes = fit.numerators.map(numerator => floor(numerator, fit.denominator))
  remainders = List.filled_by(nodes.size, at => {
    rest = fit.numerators[at].sub(wholes[at].mul(fit.denominator))
    to_places(rest, fit.denominator, 12).to_int() else panic("it's at most 10^12")
  })

  for (node, level) in outline(nodes) {
    if level == 0 and remainders[node] >= 500_000_000_000 { wholes[node] = wholes[node].add_int(1) }
    children = children_of(nodes, node)
    if children.is_empty() { continue }
    spare = wholes[node].sub(sum_over(children.size, i => wholes[children[i]])).to_int()
      else panic("there's at most a unit for each child")
    siblings = children.map(at => remainders[at])
    largest_first = children.sorted_by(at => (-largest_tied(remainders[at], siblings), at))
    for at in largest_first[..spare] { wholes[at] = wholes[at].add_int(1) }
  }

  wholes
}

// Returns `digits * 10^exponent` without an exponent.
fn plain(digits: Integer, exponent: Int) -> Text {
  if exponent >= 0 { return "{digits.mul(Integer.from_int(10).pow(exponent))}" }
  parts = digits.abs().div_rem_floor(Integer.from_int(10).pow(-exponent)) else panic("it isn't 0")
  sign = if digits.sign() < 0 { "-" } else { "" }
  "{sign}{parts.quotient}.{"{parts.remainder}".pad_start(-exponent, '0')}"
}

// Returns a fractional figure as NOTES.md says that it's shown beside the final figure `whole`.
pub fn shown(numerator: Integer, denominator: Integer, whole: Integer) -> Text {
  var places = 4
  loop {
    digits =
      to_places(to_places(numerator, denominator, places + 8), Integer.from_int(10.pow(8)), 0)
    unit = Integer.from_int(10).pow(places)
    if digits.sub(whole.mul(unit)).abs().compare(unit) < 0 { return plain(digits, -places) }
    places += 1
  }
}
