import ./helpers { number_of }

fn percent(text: Str) -> Bound { :percent(number_of(text)) }

fn units(count: Int) -> Bound { :units(Integer.from_int(count)) }

test "a percentage that isn't whole is rounded up for a min, and down for a max" {
  (written, forecast, low, high) = each(
    ("90", "410", 369, 369),
    ("1.1e2", "410", 451, 451),
    ("97.5", "640.0", 624, 624),
    ("90", "265.5", 239, 238),
    ("110", "265.5", 293, 292),
    ("100.00000000000000000001", "7", 8, 7),
    ("1e-999", "1e-999", 1, 0),
    ("1e999", "300e-999", 3, 3),
    ("0", "410", 0, 0),
    ("90", "0", 0, 0),
    ("90", "-10", -9, -9),
    ("90", "-0.5", 0, -1),
  )
  expect percent(written).in_units(:min, number_of(forecast)).to_int() == low
  expect percent(written).in_units(:max, number_of(forecast)).to_int() == high
}

test "a limit in units doesn't depend on the forecast" {
  expect units(40).in_units(each(Side.all), number_of(each("-3", "0", "265.5"))).to_int() == 40
}

test "only bounds of one kind are compared, and by their exact values" {
  expect percent("1.2e2").is_above(percent("110.00"))
  expect percent("100.00000000000000000001").is_above(percent("100"))
  expect not percent(each("97.5", "100.0", "1e2")).is_above(percent("100"))
  expect units(5).is_above(units(4)) and not units(4).is_above(units(4))
  expect not units(250).is_above(percent("120")) and not percent("90").is_above(units(5))
}
