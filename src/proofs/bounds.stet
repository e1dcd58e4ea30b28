// Why rounding a percentage doesn't loosen it.
part of bounds

// If `units` lies between `exact / scale` and `figure / parts`, those two are in that order.
proof fn in_order(exact: Int, scale: Int, units: Int, figure: Int, parts: Int) {
  require scale > 0 and parts > 0
  claim if exact <= units * scale and units * parts <= figure { exact * parts <= figure * scale }
  claim if exact >= units * scale and units * parts >= figure { exact * parts >= figure * scale }
}

proof fn allows_further(
  bound: Bound,
  side: Side,
  forecast: Number,
  units: Int,
  figure: Int,
  parts: Int,
) {
  require bound.allows(side, forecast, units, 1)

  spec is_further = if side is :min { units * parts <= figure } else { figure <= units * parts }
  claim if parts > 0 and is_further { bound.allows(side, forecast, figure, parts) }

  if parts > 0 and bound is :percent(percent) {
    scale = 100 * ten_to(percent.places) * ten_to(forecast.places)
    in_order(percent.digits.value() * forecast.digits.value(), scale, units, figure, parts)
  }
}
