// A min or a max as the planner wrote it, and the whole units that it stands for.
import big { Integer }
import ./number { Number, power_of_ten, ten_to }

part proofs/bounds

// A percentage is of the entry's own original forecast.
pub type Bound = units(Integer) | percent(Number)

pub type Side = min | max

// Without any rounding, the figure is on the right side of the bound. It's in `parts`ths of a unit.
pub spec fn Bound.allows(self, side: Side, forecast: Number, figure: Int, parts: Int) -> Bool {
  excess = match self {
    :units(units) => figure - units.value() * parts
    :percent(percent) => figure * (100 * ten_to(percent.places) * ten_to(forecast.places))
      - percent.digits.value() * forecast.digits.value() * parts
  }

  if side is :min { excess >= 0 } else { excess <= 0 }
}

// `units` is the lowest whole figure that a min allows, or the highest that a max does.
pub spec fn Bound.comes_to(self, side: Side, forecast: Number, units: Int) -> Bool {
  beyond = if side is :min { units - 1 } else { units + 1 }
  @allows(side, forecast, units, 1) and not @allows(side, forecast, beyond, 1)
}

// A min is rounded up and a max down, so that neither is loosened.
pub fn Bound.in_units(self, side: Side, forecast: Number) -> Integer {
  claim @comes_to(side, forecast, result.value())

  // Any figure that keeps the rounded limit keeps the exact one, even if it's fractional.
  claim every figure: Int {
    every parts: Int {
      end = result.value() * parts
      is_kept = if side is :min { end <= figure } else { figure <= end }
      if parts > 0 and is_kept { @allows(side, forecast, figure, parts) }
    }
  } by {
    allows_further(self, side, forecast, result.value(), figure, parts)
  }

  match self {
    :units(units) => units
    :percent(percent) => {
      divisor = power_of_ten(percent.places).mul(power_of_ten(forecast.places)).mul_int(100)
      rounding: Round = if side is :min { :ceiling } else { :floor }
      percent.digits.mul(forecast.digits).div_rounded(divisor, rounding)
        else panic("a power of ten isn't zero")
    }
  }
}

// Returns false for a percentage and a number of units, which take a forecast to compare.
pub fn Bound.is_above(self, other: Bound) -> Bool {
  match self {
    :units(own) => other is :units(units) and own.compare(units) > 0
    :percent(own) => other is :percent(percent) and own.is_above(percent)
  }
}
