# reconcile

Adjusts store, region and company forecasts as little as possible so that they add up, in whole
units and with no store below zero.

    stet release -o out/reconcile
    out/reconcile examples/forecasts.csv

prints

    name        weight  original  fractional  final
    Company          5      1000   1019.9642   1020
      North          2       640    607.1717    607
        Leeds        1       410    375.8358    376
        York         1     265.5    231.3358    231
      South          2       430    412.7925    413
        Bath         3       310    288.1981    288
        Exeter       1       190    124.5943    125
        Truro      0.5        12      0.0000      0

**Fractional** is the best fit: of all figures that add up, have no store below zero and keep any
limits, it has the least sum of weight times squared change. **Final** is in whole units. The
company goes to the nearest unit, and a half goes up. Then each parent's children are rounded down,
and its spare units go to those with the largest remainders. A tie goes to the one that's first in
the file.

With up to ten levels or so, a file of 100,000 stores takes under a second, and a million take about
7 seconds and 700 MB. It can take far longer if there are thousands of levels, or weights that are
hundreds of powers of ten apart.

## The file
It's CSV in UTF-8, with a header and a row for each entry, in any order. Pass `-` to read it from
standard input.

    name,parent,forecast,weight
    Company,,1000,5
    North,Company,640,2
    Leeds,North,410,1

- `name` is unique in the file. Names match exactly, so `Leeds` and `leeds` are two entries.
- `parent` is another entry's name, or empty for the company. There can be any number of levels, and
  an entry with no children is a store.
- `forecast` is a number, such as `410`, `-3.5` or `1.2e3`.
- `weight` is a number above zero. The higher it is, the more the forecast is trusted.

Other columns, such as notes, are ignored. A quoted cell may run over several lines, but two stray
quotes, such as ditto marks, also make one cell of the rows between them. So a file is refused if
any cell, even in the header, has both a line break and at least as many commas as separate the
header's columns: four commas for five columns, counting the ignored ones. A real note of several
lines with that many commas is refused too, and has to be put on one line. The rule can miss stray
quotes if those rows also have a quoted cell that begins with a comma, such as `","`.

A malformed file gets no figures. Its mistakes go to standard error with their lines, and the exit
code is 1. The code is 2 for a wrong command line or a file that can't be read, and 3 if the table
can't be written. A pipe that closes early, as with `| head`, ends the program with code 141.

### Slips that give wrong figures
The program can't tell these from sound files. Each gives **wrong figures with exit code 0** and no
warning, so check both this file and any limits file for them:
- Stray quotes can still hide a store or a limit if a row is also short, or if one is in the header.
- A file that's cut short can be valid. If `Leeds,,350` is cut to `Leeds,,35`, Leeds gets a `max` of
  35, and the rows after it are lost.
- A region whose stores are left out counts as a store, and is given units.
- An unquoted `1,200` is two cells, so a row that's also a cell short is read with the wrong
  numbers. Under `name,parent,forecast,weight,note`, the row `Leeds,North,1,200,1` has a forecast of
  1 and a weight of 200. Write `1200`.

## Limits
To keep figures within limits, list them in a second file, such as examples/limits.csv:

    name,min,max
    Company,1000,1000
    Leeds,,350
    Truro,10,

Then

    out/reconcile examples/forecasts.csv --limits examples/limits.csv

prints

    name        weight  original  fractional  final   min   max     at
    Company          5      1000   1000.0000   1000  1000  1000  fixed
      North          2       640    591.8261    592     -     -      -
        Leeds        1       410    350.0000    350     -   350    max
        York         1     265.5    241.8261    242     -     -      -
      South          2       430    408.1739    408     -     -      -
        Bath         3       310    284.5435    284     -     -      -
        Exeter       1       190    113.6304    114     -     -      -
        Truro      0.5        12     10.0000     10    10     -    min

When an entry meets a limit, the others are readjusted, above it, beside it and below it. `at` says
whether the final figure equals its `min`, its `max` or both (`fixed`).

The limits file is read by the forecast file's rules, and the same slips can go unnoticed in it (see
above). Other columns are ignored, so one sheet can serve as both files. Either file may be `-`, but
not both.
- `name` is an entry at any level, and may appear once. Entries needn't be listed.
- `min` and `max` are whole numbers, zero or more, such as `40`, `40.0` or `4e1`, or percentages
  (see below). An empty one is no limit, and equal ones fix the figure. A `min` can't be above its
  `max`.

Without `--limits`, no limits are kept. If the forecast file's header has both `min` and `max`,
whatever their cells hold, you still get the table and exit code 0, with this on standard error:

    reconcile: warning: the columns min and max are ignored without --limits

Limits that can't all be kept are refused. An entry needs at least its `min` and the sum of what its
children need. It allows at most its `max` and, if it has children, the sum of what they allow. Each
entry that needs more than it allows, and has no such clash below it, is reported at its own line:

    reconcile: limits line 2: "North" has a max of 500, but the entries below it need at least 520

The forecast file's mistakes come first, then the limits file's bad rows, then its unknown or
repeated names, then rows whose `max` comes to less than zero or less than their `min`, and then
clashes. Each stage only runs if those before it found nothing.

With up to ten levels and limits on every entry, 100,000 stores take 1 to 4 seconds, in files of up
to 200,000 entries. The time grows with the entries too: if each of those stores has eight parents
of its own, it's about 11 seconds and 1 GB.

### Percentages
A `min` or `max` may be a percentage of that entry's own original forecast, at any level. It's a
number, zero or more, with `%` straight after it, such as `90%`, `97.5%` or `1.1e2%`. A row may mix
one with a limit in units, as in examples/percentages.csv:

    name,min,max
    Leeds,90%,110%
    York,90%,110%
    Bath,250,120%

Then

    out/reconcile examples/forecasts.csv --limits examples/percentages.csv

prints

    name        weight  original  fractional  final  min  max   at
    Company          5      1000   1020.5338   1021    -    -    -
      North          2       640    608.7770    609    -    -    -
        Leeds        1       410    369.7770    370  369  451    -
        York         1     265.5    239.0000    239  239  292  min
      South          2       430    411.7568    412    -    -    -
        Bath         3       310    287.9392    288  250  372    -
        Exeter       1       190    123.8176    124    -    -    -
        Truro      0.5        12      0.0000      0    -    -    -

A percentage stands for a limit in whole units, and then works like any other. A `min` is rounded up
and a `max` down, so no figure moves further than you allowed: York's 238.95 to 292.05 is 239 to 292.
That matters most for a slow seller: a `max` of 110% holds a forecast of 0.9 at zero.

Two percentages in the wrong order are a bad row. Two with no whole number between them are refused
too, and so is any other row whose `min` comes to more than its `max`:

    reconcile: limits line 2: "C" has a forecast of 2.5, so no whole number is between its percentages: give its limits in units
    reconcile: limits line 3: "Leeds" has a min of 369, which is above its max of 300

A percentage of a negative forecast is taken as it comes, so 90% of -10 is -9. A `min` below zero
holds nothing back. A `max` below zero is refused whatever its `min`, since no figure can keep it:

    reconcile: limits line 2: "D" has a forecast of -10, so its max is below zero: give it in units

## What's proved, and what isn't
These are **proved**, for any file, of a run that isn't cut short by a panic (code 101), a closed
pipe or a lack of memory:
- **Reading** (`read_entries` and `read_limits`). Unless a file is refused, every row below its
  header that isn't blank is read, with its own names and exactly its numbers or percentages. Lines
  between a cell's quotes are part of that cell, and aren't rows. A file is refused if a cell has a
  line break and at least as many commas as separate the header's columns.
- **The hierarchy** (`hierarchy.link`). It has just the entries that were read, each once. An
  entry's children are the entries that name it, in the file's order. The entries are refused if,
  and only if, there are none, or they have a repeated name, an unknown parent, a second company or
  a cycle.
- **The limits** (`limit_rows.link`). Unless they're refused, each limit that was read goes to the
  entry that its row names, and there are no others. A limit in units is unchanged. A percentage is
  of that entry's own original forecast, rounded up for a `min` and down for a `max`, so it's never
  loosened.
- **No false clash** (`limit_rows.link`). Once the rows have been read, and each names a different
  entry, the limits are accepted if any whole figures could keep them all. In a file with no
  percentage, it's enough that fractional figures could. No refusal says that a store has
  entries below it.
- **The figures** (`reconcile`). Every parent is exactly the sum of its children, before and after
  rounding. Each final figure is its fractional figure rounded up or down. Without limits, no figure
  is below zero. With limits, that's checked on every run (see below). The solver's search ends
  (`best_fit`).
- **The table's cells** (`table_of`). Each entry has one row, indented under its parent, with its
  own name, weight, forecast and final figure. Its fractional figure is shown in full, or rounded up
  or down to at least four places. With `--limits`, it also has its own limits, and `at` says which
  of them its final figure equals.
- **Printing** (`print_reconciled`). A file that's refused gets exit code 1 and nothing on standard
  output. Any other gets the whole table, or else exit code 3.
- **The warning** (`print_reconciled`). A run that prints its whole table logs one line on standard
  error if there's no `--limits` and the header has both `min` and `max`, and otherwise nothing.
  That line's words are only tested.

These are **checked on every run**. If a check fails, the program stops with code 101 and no figures:
- **The best fit.** Each fractional figure is within 10^-18 of a unit of the exact best fit for your
  hierarchy, forecasts, weights and limits. A percentage counts as its rounded limit here. It's
  proved that the check can't pass any other figures, and that each final figure is then the exact
  best fit rounded up or down. So a best fit that's whole stays as it is.
- **Keeping the limits.** No fractional figure is below zero or outside its limits, by any amount.
  It's proved that the final figures then aren't either.

The compiler ensures that the table depends only on the files' contents, so the same files always
give the same result.

The rest is **only tested**:
- that the solver's answer passes the checks, and that nothing else panics
- that a well-formed file's rows, numbers and percentages are accepted when they're read
- that dropping the spaces around quoted cells changes nothing else, since the proof of reading
  starts after that step
- that invalid CSV, a missing or repeated column and a misspelled number or percentage are refused
- that the rule on cells of several lines keeps stray quotes from hiding a store or a limit. That
  holds only if the header is sound, each line below it is a full row but for one stray quote at
  most, and no quoted cell begins with a comma
- that a `min` above its `max`, an unknown or repeated name in the limits and limits that clash are
  refused, and which clashes are reported
- the mistakes' messages, lines and order, and so that the reasons and numbers in a refusal of
  limits are true
- which way each figure is rounded, and who wins a tie
- the order in which siblings are printed, and lining the cells up, which replaces any control
  characters in a name
- reading the command line and the files' bytes, and passing the forecasts and the limits on from
  one proved step to the next (`reconciled_table`)

The tests compare the printed table with a slow model in exact fractions, on untidy files of up to
eight entries in any order, with numbers from 10^-20 to 10^26, and of up to six entries with
limits, in units or percentages. They compare the reasons for refusing such limits with the model's
too. test/large.sh checks the printed rows, sums, rounding and limits for files of 100,000 entries
or so.
