# Notes

## Rules that must always hold
1. The numbers add up: every parent's final figure is exactly the sum of its children's, at every
   level.
2. No store is below zero, before or after rounding.
3. The fractional figures are the best fit: of all figures that add up, have no store below zero
   and keep every limit, they have the least sum of weight times squared change.
4. Each final figure is its fractional figure rounded up or down, and the exact best fit's too.
5. The same files always give the same result.
6. A malformed file is refused with the reason. I never get figures for just a part of it.
7. If my header is sound, and each line below it is a full row but for one stray quote at most, I
   get either a refusal or a table with a row for every entry. No store is dropped silently, or
   given another's numbers. **The one exception** is where those lines also have a quoted cell that
   begins with a comma, after any spaces or quotes, such as `","`. Stray quotes can pair up with
   its quotes, and make valid CSV that README.md's rule on stray quotes doesn't refuse. The same
   goes for the rows of a limits file, with the same exception.
8. Every figure, fractional and final, is within its limits. No limit is ever ignored or loosened.
9. Well-formed limits are refused only if no whole figures could keep them all, and what a refusal
   says about an entry is true. A store is never said to have entries below it.
10. A percentage is always of that entry's own original forecast, however the figures move, and even
    if the forecast is negative. It's rounded inward, a `min` up and a `max` down, and the
    fractional figures keep the rounded limit too. A `min` below zero is shown and holds nothing
    back. A `max` below zero is refused, and so is a range with no whole number in it.
11. A run that prints its whole table puts nothing on standard error but the warning that `min` and
    `max` are ignored. That's given once, just when there's no `--limits`, the file is accepted and
    its header has both columns.

## Other rules
Reading either file:
- Columns may be in any order and any case, and ignored columns may share a name. An invisible
  character makes an entry's name a different one.
- Blank rows are ignored, above the header too, however many blank cells they have. So are spaces
  and tabs around a cell, inside or outside its quotes. Other kinds of space, such as a no-break
  one, are ignored too, except that outside a cell's quotes they aren't valid CSV. A zero-width
  space is only ignored in a row that's otherwise blank.
- Files with semicolons, or with lines that end in a lone CR, are refused.
- Only the rule on stray quotes refuses a cell for its line breaks or commas. For that rule, a line
  break is LF or CRLF but not a lone CR, and counts at either end of the cell too. The mistake is
  given at the line where its row begins, in place of any other in a row that's valid CSV.
- Numbers use a decimal point and no thousands separator. They may have any number of digits, and an
  exponent from -999 to 999.

Limits:
- A limits file may have no rows below its header. The table still gets the columns for limits.
- A limit goes by its value, so `400e-1`, `-0` and `-0%` are limits.
- A `min` above its `max` is a bad row if both are in units or both are percentages. Percentages are
  compared exactly as they're written, whatever they'd come to.
- A row with neither limit still has to name an entry that no other row names. An unknown name is
  reported as unknown on each row that has it, and not as repeated.
- Giving `--limits` twice is a wrong command line.

Mistakes:
- Both files are read before either is judged, so one that can't be read gives exit code 2 even if
  the other has mistakes.
- The forecast file's mistakes are reported in three stages: bad rows, then wrong names and parents,
  then cycles. A stage only runs if those before it found nothing. A file with no entries is
  reported at line 1.
- A bad row is reported with its first mistake. Reading stops at a row that isn't valid CSV, may
  hide other rows or has the wrong number of cells.
- A refusal shows a forecast as the table would, so `-1e1` is `-10` and `2.50` stays as it is.

Rounding:
- Remainders are rounded to 12 places before they're compared with each other or with a half.
  Siblings are tied if theirs are then at most 10^-12 apart, or are linked by others that are.
- A fractional figure within 10^-18 of a whole number goes to that number, whoever is next in line
  for a spare unit. So does a parent whose children all do.

The table:
- Siblings are printed in the file's order. Past 16 levels the indent stops growing, and the level
  is shown in brackets before the name. A control character in a name is shown as U+FFFD.
- Numbers are shown without an exponent. Fractional figures are shown to four places, with a half
  going up, so as shown they may not add up in the last place. One that would look a whole unit from
  its final figure gets more places.
- `at` only looks at the limits that are given. A store at zero with no `min` shows `-`.
- The warning comes before the table, so it's given even if the table is cut short, as by `| head`.

Speed:
- Where stores hit zero level after level, the time grows with the square of the depth: 8,000 levels
  can take 30 seconds. With any limits at all, it grows with the number of entries times the depth,
  so 50,000 levels take more than a minute.
