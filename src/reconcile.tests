import ./sheet

fn final_figures(rows: Str) -> Text {
  input = hierarchy.link(sheet.read_entries("name,parent,forecast,weight\n{rows}"))
  reconcile(input).map(outcome => outcome.whole.decimal()).join(" ")
}

test "only the ratios of the weights matter" {
  (one, two) = each(("1", "2"), ("0.5", "1"), ("1e-300", "2e-300"), ("1.5e300", "3e300"))
  expect final_figures("All,,35,{one}\na,All,10,{one}\nb,All,20.000,{two}") == "33 12 21"
}

test "a forecast that's trusted far more than the others doesn't move" {
  expect final_figures("All,,100,1e999\na,All,10,1e-999\nb,All,20,1e-999") == "100 45 55"
}

test "figures too large for a float are exact to the unit" {
  expect final_figures("All,,100000000000000000000003,1\na,All,1e23,1\nb,All,0,1")
    == "100000000000000000000002 100000000000000000000001 1"
}

test "an exact tie goes to the first in the file, though the weights differ" {
  // The fit is 33 = 10.5 + 22.5, and a third has no exact number of ticks.
  expect final_figures("All,,34.5,1\na,All,10,3\nb,All,21,1") == "33 11 22"
  expect final_figures("All,,34.5,1\nb,All,21,1\na,All,10,3") == "33 23 10"
}
