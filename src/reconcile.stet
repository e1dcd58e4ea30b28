// From a hierarchy's forecasts to its fractional and final figures.
import big { Integer }
import ./hierarchy { Hierarchy }
import ./number { Number }
import ./problem { Problem }
import ./rounding { is_rounding, round_to_units }
import ./solver
import ./tree { values }

// `fractional` is in ticks, and `whole` is in units.
data Figures { fractional: List<Integer>, whole: List<Integer> }

// An entry's results.
pub data Outcome { fractional: Number, whole: Integer }

fn solve(posed: Problem) -> Figures {
  // Every parent is the sum of its children, before and after rounding.
  claim posed.tree.adds_up(values(result.fractional)) and posed.tree.adds_up(values(result.whole))

  // No store is below zero.
  claim every entry in 0..posed.tree.size() {
    if posed.tree.is_store(entry) {
      result.fractional[entry].value() >= 0 and result.whole[entry].value() >= 0
    }
  }

  claim posed.is_best_fit(values(result.fractional))
  claim every entry in 0..posed.tree.size() {
    is_rounding(result.whole[entry].value(), result.fractional[entry].value(), posed.unit.value())
  }

  fractional = solver.best_fit(posed)
  whole = round_to_units(posed.tree, fractional, posed.unit)
  Figures { fractional, whole }
}

// Returns an outcome for each entry, in the same order.
pub fn reconcile(input: Hierarchy) -> List<Outcome> {
  var weight_places = 0, forecast_places = 0
  for entry in input.entries {
    weight_places = max(weight_places, entry.weight.places)
    forecast_places = max(forecast_places, entry.forecast.places)
  }

  weights = input.entries.map(entry => entry.weight.scaled(weight_places))
  places = max(forecast_places, solver.places_needed(weights))
  figures = solve(Problem {
    tree: input.tree,
    unit: number.power_of_ten(places),
    forecasts: input.entries.map(entry => entry.forecast.scaled(places)),
    weights,
  })

  List.filled_by(input.entries.size, at => Outcome {
    fractional: Number { digits: figures.fractional[at], places },
    whole: figures.whole[at],
  })
}
