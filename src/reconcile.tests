import ./helpers { hierarchy_of }

fn final_figures(rows: Str) -> Text {
  reconcile(hierarchy_of(rows)).map(outcome => outcome.whole.decimal()).join(" ")
}

test "only the ratios of the weights matter" {
  (one, two) = each(("1", "2"), ("0.5", "1"), ("1e-300", "2e-300"), ("1.5e300", "3e300"))
  expect final_figures("All,,35,{one}\na,All,10,{one}\nb,All,20.000,{two}") == "33 12 21"
}

test "a forecast that's trusted far more than the others doesn't move" {
  expect final_figures("All,,100,1e999\na,All,10,1e-999\nb,All,20,1e-999") == "100 45 55"
}

test "figures too large for a float are exact to the unit" {
  expect final_figures("All,,100000000000000000000003,1\na,All,1e23,1\nb,All,0,1")
    == "100000000000000000000002 100000000000000000000001 1"
}

test "an exact tie goes to the first in the file, though the weights differ" {
  // The fit is 33 = 10.5 + 22.5, and a third has no exact number of ticks.
  expect final_figures("All,,34.5,1\na,All,10,3\nb,All,21,1") == "33 11 22"
  expect final_figures("All,,34.5,1\nb,All,21,1\na,All,10,3") == "33 23 10"
}

test "an exact tie goes to the first in the file, though it ends in a half at the 13th place" {
  // North and Web are both 31.3333333333335, and the solver puts North a tick lower.
  rows = """
    All,,63.666666666667,1
    North,All,31.3333333333335,1
    Web,All,30.3333333333335,1
    a,North,10.3333333333335,3
    b,North,10,3
    c,North,10,3
    """
  expect final_figures(rows) == "63 32 31 11 11 10"
}

data Branch { parent: u8, sales: u16, weight: u8, weight_exponent: i8 }

test "whole forecasts that already add up aren't changed, in any tree" (branches: List<Branch>) {
  parents = List.filled_by(branches.size, at => Int(branches[at].parent) % (at + 1))
  var forecasts = List.filled(branches.size + 1, 0), rows = ""
  for at, branch in reverse branches {
    if not parents.has(at + 1) { forecasts[at + 1] = branch.sales }
    forecasts[parents[at]] += forecasts[at + 1]
    weight = "{Int(branch.weight) + 1}e{branch.weight_exponent}"
    rows += "n{at + 1},n{parents[at]},{forecasts[at + 1]},{weight}\n"
  }

  input = hierarchy_of("{rows}n0,,{forecasts[0]},1")
  expect reconcile(input).map(outcome => outcome.whole)
    == input.entries.map(entry => entry.forecast.digits)
}

test "a fit that's whole is kept, though the solver's divisions aren't exact" {
  weight = each(3, 7, 9, 11, 997)

  // The company is pulled down by 1, and each store is pushed up by 1.
  rows = "All,,34,{weight}\na,All,0,{weight}\nb,All,10,{weight}\nc,All,20,{weight}"
  expect final_figures(rows) == "33 1 11 21"
}

test "a fit that's whole is kept, though a spare or a missing unit comes all the way down to it" {
  // North's stores end in thirds, so the solver puts it a tick above 32, or a tick below 31.
  (sign, forecast, fit) = each((1, 34, 32), (-1, 32, 31))
  var rows: List<Text> = ["North,r13,{forecast},1", "a,North,10,3", "b,North,10,3", "c,North,10,3"]

  // The rest already adds up. The company is 0.6 from a whole number, and at each level that's
  // split among a region and nine stores.
  for level in reverse 0..=13 {
    rest = sign * 6 * 10.pow(13 - level)
    store = "{10.pow(14) + rest}e-14"
    parent = if level == 0 { "" } else { "r{level - 1}" }
    if level == 13 { rows.push("last,r13,{store},1") }
    rows.push("r{level},{parent},{(fit + 1 + 9 * (13 - level)) * 10.pow(14) + rest}e-14,1")
    if level > 0 {
      rows.append(List.filled_by(9, at => "s{level}.{at},{parent},{store},1"))
    }
  }

  // Ties give a spare unit to the first in the file, and keep one from the last.
  if sign < 0 { rows.reverse() }
  input = hierarchy_of(rows.join("\n"))
  north = input.entries.find_where(entry => entry.name == "North") else panic("it has a row")
  expect reconcile(input)[north].whole.to_int() == fit
}
