import random
import ./helpers { FewCounts, hierarchy_of, mistakes_of, parent_in, tree_of }
import ./model { Listed, Value, tenths }
import ./tree { Tree }

const forecasts = """
  All,,1,1
  North,All,1,1
  Leeds,North,1,1
  York,North,1,1
  South,All,1,1
  Coast,South,1,1
  Truro,Coast,1,1
  Bath,South,1,1
  """

fn linked(forecast_rows: Str, rows: Str) -> Limits {
  link(hierarchy_of(forecast_rows), limits_file.read_limits("name,min,max\n{rows}"))
}

fn messages_for(rows: Str, forecast_rows: Str = forecasts) -> List<Text> {
  mistakes_of(() => linked(forecast_rows, rows))
    .map(((line, mistake)) => "{line}: {mistake.message()}")
}

test "each limit goes to the entry that it names" {
  found = linked(forecasts, "York,1,2\nAll,,9")
  expect found.keys() == [4, 0]
  expect found.values().map(limit => limit.max?.to_int()) == [2, 9]
  expect linked(forecasts, "").is_empty()
}

test "every unknown or repeated name is reported, and then no clashes are" {
  expect messages_for("All,,0\nYork,5,\nyork,,\nYork,,\nyork,,\nYork,5,") == [
    "4: the forecast file has no entry \"york\"",
    "5: the name \"York\" is already used on line 3",
    "6: the forecast file has no entry \"york\"",
    "7: the name \"York\" is already used on line 3",
  ]
}

test "limits that only just fit are accepted" {
  expect messages_for("All,12,12\nLeeds,3,3\nYork,4,4\nSouth,5,\nTruro,,5\nBath,0,0") == []

  // York allows any amount.
  expect messages_for("North,1e30,\nLeeds,,0") == []
}

test "what's needed and allowed is passed up through entries with no limits" {
  expect messages_for("All,,11\nLeeds,3,\nYork,4,\nTruro,5,")
    == ["2: \"All\" has a max of 11, but the entries below it need at least 12"]
  expect messages_for("North,,7\nTruro,,4\nBath,,0\nAll,1.2e1,")
    == ["5: \"All\" has a min of 12, but the entries below it allow at most 11"]
}

test "only the lowest clashes are reported, in the file's order" {
  // South doesn't clash, since Bath allows any amount. But Coast's clash is still below All.
  expect messages_for("All,,1\nCoast,5,\nTruro,,4")
    == ["3: \"Coast\" has a min of 5, but the entries below it allow at most 4"]
  expect messages_for("All,,1\nCoast,5,\nTruro,,4\nNorth,,2\nYork,3,") == [
    "3: \"Coast\" has a min of 5, but the entries below it allow at most 4",
    "5: \"North\" has a max of 2, but the entries below it need at least 3",
  ]
}

test "a row with no whole number between its percentages is refused" {
  reason = "no whole number is between its percentages: give its limits in units"
  expect messages_for("York,110%,190%\nLeeds,1%,199%\nAll,50%,50%") == [
    "2: \"York\" has a forecast of 1, so {reason}",
    "4: \"All\" has a forecast of 1, so {reason}",
  ]
}

// Returns every figure up to 12 that the entry could have, by trying all of its children's.
fn possible_figures(shape: Tree, ends: [(Int?, Int?)], entry: Int) -> List<Int> {
  all = List.filled_by(13, figure => figure)
  var sums: List<Int> = if shape.is_store(entry) { all } else { [0] }
  for child in shape.first_child(entry)..shape.children_end(entry) {
    figures = possible_figures(shape, ends, child)
    sums = all.filter(sum => figures.any(figure => sums.has(sum - figure)))
  }

  sums.filter(sum => (ends[entry].0 else 0) <= sum <= (ends[entry].1 else 12))
}

test "limits are refused just when no figures could keep them" (counts: FewCounts, seed: u64) {
  var rng = random.new(seed)
  shape = tree_of([2] + counts)

  // The company's max of 12 at most keeps every figure among those that are tried.
  ends = List.filled_by(shape.size(), entry => {
    low = rng.below(4)
    high = low + rng.below(if entry == 0 { 10 } else { 4 })
    (
      if rng.below(2) == 0 { some(low) } else { none },
      if entry == 0 or rng.below(2) == 0 { some(high) } else { none },
    )
  })

  var forecast_rows = "", rows = ""
  for entry, (low, high) in ends {
    parent = parent_in(shape, entry)
    forecast_rows += "n{entry},{parent.map(above => "n{above}") else ""},1,1\n"
    rows += "n{entry},{low.map(units => "{units}") else ""},{high.map(units => "{units}") else ""}\n"
  }

  is_accepted = (linked(forecast_rows, rows).size == ends.size) catch _ { false }
  expect is_accepted == not possible_figures(shape, ends, 0).is_empty()
}

// Many forecasts are negative or slow, and many pairs of percentages are close together.
fn random_listed(parent: Int?, edit rng: random.Rng) -> Listed {
  (units, percent) = (rng.below(5), 100 * rng.below(12))
  Listed {
    parent,
    forecast: tenths(if rng.below(8) == 0 { -rng.below(30) } else { rng.below(60) }),
    min: match rng.below(4) {
      0 => :units(Value { digits: units })
      1 => :percent(tenths(percent))
      else => none
    },
    max: match rng.below(4) {
      0 => :units(Value { digits: units + rng.below(4) })
      1 => :percent(tenths(percent + 100 * rng.below(4)))
      else => none
    },
  }
}

test "a refusal gives the model's reasons, at the model's lines" (seed: u64) {
  var rng = random.new(seed)
  for _ in 0..20 {
    listed = List.filled_by(1 + rng.below(6), at => {
      random_listed(if at == 0 { none } else { rng.below(at) }, edit rng)
    })

    var forecast_rows = "", rows = ""
    for at, entry in listed {
      parent = entry.parent.map(above => "n{above}") else ""
      forecast_rows += "n{at},{parent},{entry.forecast.with_exponent()},{entry.weight.plain()}\n"
      rows += "n{at},{entry.min?.cell() else ""},{entry.max?.cell() else ""}\n"
    }

    expect messages_for(rows, forecast_rows)
      == model.refusals(listed).map(((at, reason)) => "{at + 2}: \"n{at}\" has {reason}")
  }
}
