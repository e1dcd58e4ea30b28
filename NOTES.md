# Notes

## Open questions
- **May a cell run over several lines?** It may, since CSV allows it and spreadsheets save notes
  that way. But if two rows each have a lone `"` in an ignored column, as a ditto mark, the second
  row and any between them become part of that cell, and are left out with no warning. Refusing line
  breaks in cells would stop that, and would refuse such notes too.
- **Are names that look alike the same name?** They aren't. A store that's listed twice, once in
  another case or with an invisible character, counts as two stores. Such pairs could be refused.
- **Do hierarchies with thousands of levels matter?** They get the right figures, but where stores
  hit zero level after level, the time grows with the square of the depth: 8,000 levels can take 30
  seconds. Avoiding that needs another solver.
- **Should other kinds of CSV be read?** Files with semicolons, with lines that end in a lone CR or
  in another encoding than UTF-8 are refused, though some spreadsheets save them.
- **How exact must the fractional figures be?** The best fit's exact fractions grow longer with
  every store, so they don't suit a large chain. The program works to a fixed precision instead,
  and keeps each figure within 10^-18 of a unit of the best fit.
- **May a forecast be negative?** The spec only forbids negative results. Statistical models do
  give negative forecasts, so they're accepted.
- **May a file hold several companies?** It's refused, because a second entry with no parent is
  more likely to be a cell that was left blank by mistake.

## Rules that must always hold
1. The numbers add up: every parent's final figure is exactly the sum of its children's, at every
   level.
2. No store is below zero, before or after rounding.
3. The fractional figures are the best fit: of all figures that add up and have no store below
   zero, they have the least sum of weight times squared change.
4. Each final figure is its fractional figure rounded up or down, and the exact best fit's too.
5. The same file always gives the same result.
6. A malformed file is refused with the reason. I never get figures for just a part of it.

## Other rules
- Fractional figures are shown to four places, with a half going up, so as shown they may not add up
  in the last place. One that would look a whole unit from its final figure gets more places.
- Remainders are rounded to 12 places before they're compared with each other or with a half.
  Siblings are tied if theirs are then at most 10^-12 apart, or are linked by others that are.
- A fractional figure within 10^-18 of a whole number goes to that number, whoever is next in line
  for a spare unit. So does a parent whose children all do.
- A region with no stores listed counts as a store, and so does a company on its own.
- Columns may be in any order and any case, and other columns are ignored, even if they share a
  name. Names of entries have to match exactly, including their case.
- Blank rows are ignored, above the header too, however many blank cells they have. So are spaces
  and tabs around a cell, inside or outside its quotes. Other kinds of space, such as a no-break
  one, are ignored too, except that outside a cell's quotes they aren't valid CSV. A zero-width
  space is only ignored in a row that's otherwise blank.
- Numbers use a decimal point and no thousands separator. They may have any number of digits, and an
  exponent from -999 to 999. The table shows them without an exponent.
- Mistakes are reported in three stages: bad rows (the first mistake in each), then wrong names and
  parents, then cycles. A stage only runs if those before it found nothing. Reading stops at a row
  that isn't valid CSV or has the wrong number of cells. A file with no entries is reported at
  line 1.
- Siblings are printed in the file's order. Past 16 levels the indent stops growing, and the level
  is shown in brackets before the name.
