// From a hierarchy's forecasts to its fractional and final figures.
import big { Integer }
import ./forecast_file { Entry }
import ./hierarchy { Hierarchy }
import ./limits { Limits, keeps_limits }
import ./number { Number, ten_to }
import ./problem { Problem }
import ./rounding { is_rounding, is_safe_rounding, round_to_units }
import ./solver
import ./tree { Tree, none_is_negative, values }

part proofs/reconcile

// `fractional` is in ticks, and `whole` is in units.
data Figures { fractional: List<Integer>, whole: List<Integer> }

// An entry's results.
pub data Outcome { fractional: Number, whole: Integer }

spec fn ticks_of(outcomes: [Outcome]) -> [Int] {
  outcomes.map(outcome => outcome.fractional.digits.value())
}

spec fn wholes_of(outcomes: [Outcome]) -> [Int] { outcomes.map(outcome => outcome.whole.value()) }

// The sum of the figures of those entries that name this parent.
spec fn sum_below(entries: [Entry], figures: [Int], parent: Text) -> Int {
  range_list(0, min(entries.size, figures.size))
    .sum(at => if entries[at].parent == parent { figures[at] } else { 0 })
}

// An entry that others name as their parent has the sum of their figures.
spec fn adds_up(entries: [Entry], figures: [Int]) -> Bool {
  figures.size == entries.size and every at, entry in entries {
    if any child in entries { child.parent == entry.name } {
      figures[at] == sum_below(entries, figures, entry.name)
    }
  }
}

// The final figures are the exact best fit's, rounded up or down. It's one of the rivals.
spec fn rounds_best_fit(posed: Problem, fractional: [Int], whole: [Int]) -> Bool {
  every rival: [Int] {
    every parts: Int {
      if posed.is_as_good(rival, parts, fractional) {
        whole.size == rival.size and every entry in 0..rival.size {
          is_rounding(whole[entry], rival[entry], parts * posed.unit.value())
        }
      }
    }
  }
}

// The figures are the best fit of `posed`, which is the hierarchy's own problem, with its limits.
spec fn is_best_fit_of(
  posed: Problem,
  input: Hierarchy,
  limits: Limits,
  outcomes: [Outcome],
) -> Bool {
  (any weight_places: Size { stands_for(posed, input, weight_places) })
    and identical(posed.limits, limits)
    and outcomes.all(outcome => ten_to(outcome.fractional.places) == posed.unit.value())
    and posed.is_best_fit(ticks_of(outcomes))
    and rounds_best_fit(posed, ticks_of(outcomes), wholes_of(outcomes))
}

spec fn are_within(limits: Limits, outcomes: [Outcome]) -> Bool {
  every entry, limit in limits {
    outcomes.get(entry) is some(outcome)
      and limit.is_kept_by(outcome.fractional.digits.value(), ten_to(outcome.fractional.places))
      and limit.is_kept_by(outcome.whole.value(), 1)
  }
}

// Rules 1 to 4 and 8 of NOTES.md, in terms of the entries' own names and numbers.
pub spec fn is_reconciled(input: Hierarchy, limits: Limits, outcomes: [Outcome]) -> Bool {
  adds_up(input.entries, wholes_of(outcomes))
    and adds_up(input.entries, ticks_of(outcomes))
    and are_within(limits, outcomes)
    and (any posed: Problem { is_best_fit_of(posed, input, limits, outcomes) })
    and every outcome in outcomes {
      ticks = outcome.fractional.digits.value()
      whole = outcome.whole.value()
      ticks >= 0 and whole >= 0 and is_rounding(whole, ticks, ten_to(outcome.fractional.places))
    }
}

fn solve(posed: Problem) -> Figures {
  // Every parent is the sum of its children, before and after rounding.
  claim posed.tree.adds_up(values(result.fractional)) and posed.tree.adds_up(values(result.whole))

  // No store is below zero.
  claim every entry in 0..posed.tree.size() {
    if posed.tree.is_store(entry) {
      result.fractional[entry].value() >= 0 and result.whole[entry].value() >= 0
    }
  }

  // No figure is outside its limits.
  claim keeps_limits(posed.limits, values(result.fractional), posed.unit.value())
  claim keeps_limits(posed.limits, values(result.whole), 1)

  claim posed.is_best_fit(values(result.fractional))
  claim rounds_best_fit(posed, values(result.fractional), values(result.whole))
  claim every entry in 0..posed.tree.size() {
    is_rounding(result.whole[entry].value(), result.fractional[entry].value(), posed.unit.value())
  }

  fractional = solver.best_fit(posed)
  whole = round_to_units(posed.tree, fractional, posed.unit)
  proof safe_for_best_fit(posed, values(fractional), values(whole))
  Figures { fractional, whole }
}

// The problem has the hierarchy's tree and exactly its forecasts, and its weights are the
// hierarchy's times 10^weight_places.
spec fn stands_for(posed: Problem, input: Hierarchy, weight_places: Int) -> Bool {
  posed.tree == input.tree and every at, entry in input.entries {
    entry.forecast.is_fraction(posed.forecasts[at].value(), posed.unit.value())
      and entry.weight.is_fraction(posed.weights[at].value(), ten_to(weight_places))
  }
}

// Returns the hierarchy's problem in whole numbers, and how many decimal places a tick has.
fn pose(input: Hierarchy, limits: Limits) -> (Problem, Size) {
  claim result.0.unit.value() == ten_to(result.1) and identical(result.0.limits, limits)
  claim any weight_places: Size { stands_for(result.0, input, weight_places) }

  var weight_places = 0, forecast_places = 0
  for entry in input.entries {
    weight_places = max(weight_places, entry.weight.places)
    forecast_places = max(forecast_places, entry.forecast.places)
  }

  weights = input.entries.map(entry => entry.weight.scaled(weight_places))
  solver_places = solver.places_needed(weights, limits, at => input.entries[at].forecast)
  places = max(forecast_places, solver_places)
  posed = Problem {
    tree: input.tree,
    unit: number.power_of_ten(places),
    forecasts: input.entries.map(entry => entry.forecast.scaled(places)),
    weights,
    limits,
  }

  prove stands_for(posed, input, weight_places)
  (posed, places)
}

// Returns an outcome for each entry, in the same order. The limits mustn't clash.
pub fn reconcile(input: Hierarchy, limits: Limits = Limits()) -> List<Outcome> {
  claim is_reconciled(input, limits, result)

  (posed, places) = pose(input, limits)
  figures = solve(posed)
  outcomes = List.filled_by(input.entries.size, at => Outcome {
    fractional: Number { digits: figures.fractional[at], places },
    whole: figures.whole[at],
  })

  prove ticks_of(outcomes) == values(figures.fractional)
  prove wholes_of(outcomes) == values(figures.whole)
  proof adds_up_by_name(input, ticks_of(outcomes))
  proof adds_up_by_name(input, wholes_of(outcomes))  // The final figures add up in the same way.
  proof none_is_negative(input.tree, ticks_of(outcomes), 0)
  proof none_is_negative(input.tree, wholes_of(outcomes), 0)
  outcomes
}
