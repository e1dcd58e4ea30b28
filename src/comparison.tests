// Compares the whole table with the slow model's, on drawn files.
import big { Integer }
import random
import ./main { table_text }
import ./mistakes { Malformed }
import ./model
import ./untidy { shuffled_positions, untidy_csv }

// The number `digits * 10^exponent`.
data Value { digits: Int, exponent: Int = 0 }

// A limit, and the percentage that's written in its place, if any.
data End { units: Value, percent: Value? = none }

// The first row is the company, and each other one's parent is an earlier row.
data Row { parent: u8, forecast: Value, weight: Value, min: End? = none, max: End? = none }

const finest_places = 20

fn Value.in_finest_places(self) -> Integer {
  Integer.from_int(@digits).mul(Integer.from_int(10).pow(finest_places + @exponent))
}

fn Value.plain(self) -> Text { model.plain(Integer.from_int(@digits), @exponent) }

fn Value.written(self, edit rng: random.Rng) -> Text {
  if rng.below(2) == 0 { @plain() } else { "{@digits}e{@exponent}" }
}

fn End.written(self, edit rng: random.Rng) -> Text {
  if @percent is some(percent) { "{percent.written(edit rng)}%" } else { @units.written(edit rng) }
}

// An entry with no limits may be left out.
fn untidy_limits(rows: [Row], edit rng: random.Rng) -> Text {
  var cells: List<List<Text>> = [["name", "MIN", "Max"]]
  for at in shuffled_positions(rows.size, edit rng) {
    low = rows[at].min?.written(edit rng) else ""
    high = rows[at].max?.written(edit rng) else ""
    if low != "" or high != "" or rng.below(2) == 0 { cells.push(["n{at}", low, high]) }
  }

  untidy_csv(cells, edit rng)
}

fn limit_cells(row: Row, whole: Integer) -> Text {
  (low, high) = (row.min?.units.plain() else "-", row.max?.units.plain() else "-")
  met = ["-", "min", "max", "fixed"][Int(low == "{whole}") + 2 * Int(high == "{whole}")]
  "{low} {high} {met}"
}

// Lists the rows in any order, and compares each printed line, and its indent, with the model's.
// The limits are in a file of their own, in another order.
fn expect_the_models_table(rows: [Row], seed: u64, has_limits: Bool = false) {
  var rng = random.new(seed)
  order = shuffled_positions(rows.size, edit rng)
  listed = order.map(at => rows[at])
  nodes = order.map(at => model.Node {
    parent: if at == 0 { none } else { order.find(Int(rows[at].parent) % at) },
    forecast: rows[at].forecast.in_finest_places(),
    weight: rows[at].weight.in_finest_places(),
    min: rows[at].min?.units.in_finest_places(),
    max: rows[at].max?.units.in_finest_places(),
  })

  var cells: List<List<Text>> = [["Name", "parent", "FORECAST", "weight", "note"]]
  for at, row in listed {
    parent = nodes[at].parent.map(above => "n{above}") else ""
    cells.push(["n{at}", parent, row.forecast.written(edit rng), row.weight.written(edit rng), "7"])
  }

  file = untidy_csv(cells, edit rng)
  limits_file = if has_limits { some(untidy_limits(listed, edit rng).into_bytes()) } else { none }
  var fit = model.exact_fit(nodes) else {
    expect table_text(file, limits_file) fails Malformed { is_in_limits: true, .. }
    return
  }

  fit.denominator = fit.denominator.mul(Integer.from_int(10).pow(finest_places))
  finals = model.finals(nodes, fit)
  expected = model.outline(nodes).map(((at, level)) => {
    given = "{listed[at].weight.plain()} {listed[at].forecast.plain()}"
    fractional = model.shown(fit.numerators[at], fit.denominator, finals[at])
    limit = if has_limits { " {limit_cells(listed[at], finals[at])}" } else { "" }
    (2 * level, "n{at} {given} {fractional} {finals[at]}{limit}")
  })

  printed = table_text(file, limits_file)
  expect printed.lines()[1..].map(line => (line.skip(0, " "), line.words().list().join(" ")))
    == expected
}

// The values are few and small, so that exact ties and whole figures are common.
data SmallRow { parent: u8, forecast: SmallForecast, weight: SmallWeight }
type SmallForecast = Int where -3 <= it <= 20
type SmallWeight = Int where 1 <= it <= 4
type SmallRows = List<SmallRow> where 1 <= it.size <= 8

test "prints the exact model's table for small whole numbers" (rows: SmallRows, seed: u64) {
  expect_the_models_table(
    rows.map(row => Row {
      parent: row.parent,
      forecast: Value { digits: row.forecast },
      weight: Value { digits: row.weight },
    }),
    seed,
  )
}

type Parents = List<u8> where 1 <= it.size <= 8
type Spread = Int where 0 <= it <= finest_places

// Each number has up to six digits, and an exponent from `-spread` to `spread`.
fn random_value(lowest: Int, spread: Spread, edit rng: random.Rng) -> Value {
  limit = 10.pow(1 + rng.below(6))
  Value { digits: lowest + rng.below(limit), exponent: rng.below(2 * spread + 1) - spread }
}

test "prints the exact model's table for decimals of any size" (
  parents: Parents,
  forecast_spread: Spread,
  weight_spread: Spread,
  seed: u64,
) {
  var rng = random.new(seed)
  rows = parents.map(parent => Row {
    parent,
    forecast: random_value(lowest: -5, forecast_spread, edit rng),
    weight: random_value(lowest: 1, weight_spread, edit rng),
  })

  expect_the_models_table(rows, seed)
}

// The model tries up to three choices for each entry.
type FewerParents = List<u8> where 1 <= it.size <= 6

test "prints the exact model's table within limits, or refuses them if it finds no figures" (
  parents: FewerParents,
  weight_spread: Spread,
  seed: u64,
) {
  var rng = random.new(seed)
  is_small = rng.below(2) == 0
  exponent = if is_small { 0 } else { rng.below(10) }
  rows = parents.map(parent => {
    low = rng.below(8)
    Row {
      parent,
      forecast: if is_small {
        Value { digits: rng.below(24) - 3 }
      } else {
        random_value(lowest: -5, 4, edit rng)
      },
      weight: if is_small {
        Value { digits: 1 + rng.below(4) }
      } else {
        random_value(lowest: 1, weight_spread, edit rng)
      },
      min: if rng.below(3) == 0 { End { units: Value { digits: low, exponent } } } else { none },
      max: if rng.below(3) == 0 {
        End { units: Value { digits: low + rng.below(8), exponent } }
      } else {
        none
      },
    }
  })

  expect_the_models_table(rows, seed, has_limits: true)
}

// The percentage and the forecast are in tenths.
fn percent_end(percent: Int, forecast: Int, is_min: Bool) -> End {
  End {
    units: Value { digits: model.units_for(percent, forecast, is_min) },
    percent: Value { digits: percent, exponent: -1 },
  }
}

test "prints the exact model's table within percentages, or refuses them if it finds no figures" (
  parents: FewerParents,
  seed: u64,
) {
  var rng = random.new(seed)
  rows = parents.map(parent => {
    (forecast, low) = (rng.below(400) - 40, rng.below(1100))
    high = low + rng.below(2000)
    Row {
      parent,
      forecast: Value { digits: forecast, exponent: -1 },
      weight: Value { digits: 1 + rng.below(4) },
      min: match rng.below(4) {
        0 => none
        1 => End { units: Value { digits: rng.below(8) } }
        else => percent_end(low, forecast, is_min: true)
      },
      max: match rng.below(5) {
        0 | 1 => none
        2 => End { units: Value { digits: rng.below(60) } }
        else => percent_end(high, forecast, is_min: false)
      },
    }
  })

  expect_the_models_table(rows, seed, has_limits: true)
}
