// Compares the whole table with the slow model's, on drawn files.
import big { Integer }
import random
import ./main { table_text }
import ./mistakes { Malformed }
import ./model { Listed, Value, Written, tenths }
import ./untidy { shuffled_positions, untidy_csv }

const finest_places = 20

fn in_finest_places(value: Value) -> Integer {
  Integer.from_int(value.digits).mul(Integer.from_int(10).pow(finest_places + value.exponent))
}

fn number_cell(value: Value, edit rng: random.Rng) -> Text {
  if rng.below(2) == 0 { value.plain() } else { value.with_exponent() }
}

fn limit_cell(limit: Written?, edit rng: random.Rng) -> Text {
  match limit {
    some(:units(units)) => number_cell(units, edit rng)
    some(:percent(percent)) => "{number_cell(percent, edit rng)}%"
    none => ""
  }
}

// An entry with no limits may be left out.
fn untidy_limits(rows: [Listed], edit rng: random.Rng) -> Text {
  var cells: List<List<Text>> = [["name", "MIN", "Max"]]
  for at in shuffled_positions(rows.size, edit rng) {
    (low, high) = (limit_cell(rows[at].min, edit rng), limit_cell(rows[at].max, edit rng))
    if low != "" or high != "" or rng.below(2) == 0 { cells.push(["n{at}", low, high]) }
  }

  untidy_csv(cells, edit rng)
}

fn printed_limits(row: Listed, whole: Integer) -> Text {
  (low, high) =
    (row.low().map(units => "{units}") else "-", row.high().map(units => "{units}") else "-")
  met = ["-", "min", "max", "fixed"][Int(low == "{whole}") + 2 * Int(high == "{whole}")]
  "{low} {high} {met}"
}

// Lists the rows in any order, and compares each printed line, and its indent, with the model's.
// The limits are in a file of their own, in another order.
fn expect_the_models_table(rows: [Listed], seed: u64, has_limits: Bool = false) {
  var rng = random.new(seed)
  order = shuffled_positions(rows.size, edit rng)
  listed = order.map(at => rows[at])
  nodes = order.map(at => model.Node {
    parent: if rows[at].parent is some(above) { order.find(above) } else { none },
    forecast: in_finest_places(rows[at].forecast),
    weight: in_finest_places(rows[at].weight),
    min: rows[at].low().map(digits => in_finest_places(Value { digits })),
    max: rows[at].high().map(digits => in_finest_places(Value { digits })),
  })

  var cells: List<List<Text>> = [["Name", "parent", "FORECAST", "weight", "note"]]
  for at, row in listed {
    parent = nodes[at].parent.map(above => "n{above}") else ""
    (forecast, weight) = (number_cell(row.forecast, edit rng), number_cell(row.weight, edit rng))
    cells.push(["n{at}", parent, forecast, weight, "7"])
  }

  file = untidy_csv(cells, edit rng)
  limits_file = if has_limits { some(untidy_limits(listed, edit rng).into_bytes()) } else { none }
  var fit = model.exact_fit(nodes) else {
    expect table_text(file, limits_file) fails Malformed { file: :limits, .. }
    return
  }

  fit.denominator = fit.denominator.mul(Integer.from_int(10).pow(finest_places))
  finals = model.finals(nodes, fit)
  expected = model.outline(nodes).map(((at, level)) => {
    given = "{listed[at].weight.plain()} {listed[at].forecast.plain()}"
    fractional = model.shown(fit.numerators[at], fit.denominator, finals[at])
    limit = if has_limits { " {printed_limits(listed[at], finals[at])}" } else { "" }
    (2 * level, "n{at} {given} {fractional} {finals[at]}{limit}")
  })

  printed = table_text(file, limits_file)
  expect printed.lines()[1..].map(line => (line.skip(0, " "), line.words().list().join(" ")))
    == expected
}

// Turns drawn bytes into parents. The first entry has none, and each other one has an earlier one.
fn parents_from(drawn: [u8]) -> List<Int?> {
  List.filled_by(drawn.size, at => if at == 0 { none } else { some(Int(drawn[at]) % at) })
}

// The values are few and small, so that exact ties and whole figures are common.
data SmallRow { parent: u8, forecast: SmallForecast, weight: SmallWeight }
type SmallForecast = Int where -3 <= it <= 20
type SmallWeight = Int where 1 <= it <= 4
type SmallRows = List<SmallRow> where 1 <= it.size <= 8

test "prints the exact model's table for small whole numbers" (rows: SmallRows, seed: u64) {
  parents = parents_from(rows.map(row => row.parent))
  listed = List.filled_by(rows.size, at => Listed {
    parent: parents[at],
    forecast: Value { digits: rows[at].forecast },
    weight: Value { digits: rows[at].weight },
  })

  expect_the_models_table(listed, seed)
}

type Parents = List<u8> where 1 <= it.size <= 8
type Spread = Int where 0 <= it <= finest_places

// Each number has up to six digits, and an exponent from `-spread` to `spread`.
fn random_value(lowest: Int, spread: Spread, edit rng: random.Rng) -> Value {
  limit = 10.pow(1 + rng.below(6))
  Value { digits: lowest + rng.below(limit), exponent: rng.below(2 * spread + 1) - spread }
}

test "prints the exact model's table for decimals of any size" (
  parents: Parents,
  forecast_spread: Spread,
  weight_spread: Spread,
  seed: u64,
) {
  var rng = random.new(seed)
  rows = parents_from(parents).map(parent => Listed {
    parent,
    forecast: random_value(lowest: -5, forecast_spread, edit rng),
    weight: random_value(lowest: 1, weight_spread, edit rng),
  })

  expect_the_models_table(rows, seed)
}

// The model tries up to three choices for each entry.
type FewerParents = List<u8> where 1 <= it.size <= 6

test "prints the exact model's table within limits, or refuses them if it finds no figures" (
  parents: FewerParents,
  weight_spread: Spread,
  seed: u64,
) {
  var rng = random.new(seed)
  is_small = rng.below(2) == 0
  exponent = if is_small { 0 } else { rng.below(10) }
  rows = parents_from(parents).map(parent => {
    low = rng.below(8)
    Listed {
      parent,
      forecast: if is_small {
        Value { digits: rng.below(24) - 3 }
      } else {
        random_value(lowest: -5, 4, edit rng)
      },
      weight: if is_small {
        Value { digits: 1 + rng.below(4) }
      } else {
        random_value(lowest: 1, weight_spread, edit rng)
      },
      min: if rng.below(3) == 0 { :units(Value { digits: low, exponent }) } else { none },
      max: if rng.below(3) == 0 {
        :units(Value { digits: low + rng.below(8), exponent })
      } else {
        none
      },
    }
  })

  expect_the_models_table(rows, seed, has_limits: true)
}

test "prints the exact model's table within percentages, or refuses them if it finds no figures" (
  parents: FewerParents,
  seed: u64,
) {
  var rng = random.new(seed)
  rows = parents_from(parents).map(parent => {
    (forecast, low) = (rng.below(400) - 40, rng.below(1100))
    high = low + rng.below(2000)
    Listed {
      parent,
      forecast: tenths(forecast),
      weight: Value { digits: 1 + rng.below(4) },
      min: match rng.below(4) {
        0 => none
        1 => :units(Value { digits: rng.below(8) })
        else => :percent(tenths(low))
      },
      max: match rng.below(5) {
        0 | 1 => none
        2 => :units(Value { digits: rng.below(60) })
        else => :percent(tenths(high))
      },
    }
  })

  expect_the_models_table(rows, seed, has_limits: true)
}
