# reconcile

This is a terminal command for demand planners. When stores, regions and headquarters each forecast
sales on their own, the numbers rarely add up. `reconcile` adjusts them as little as possible so
that they do, in whole units and with no store below zero. You say how much you trust each forecast,
and those that you trust more tend to move less.

## A first run
List the company, its regions and its stores in a CSV file. This one is examples/forecasts.csv:

    name,parent,forecast,weight
    Company,,1000,5
    North,Company,640,2
    Leeds,North,410,1
    York,North,265.5,1
    South,Company,430,2
    Bath,South,310,3
    Exeter,South,190,1
    Truro,South,12,0.5

Build the program once, from this folder, and then run it on the file:

    stet release -o out/reconcile
    out/reconcile examples/forecasts.csv

It prints this table:

    name        weight  original  fractional  final
    Company          5      1000   1019.9642   1020
      North          2       640    607.1717    607
        Leeds        1       410    375.8358    376
        York         1     265.5    231.3358    231
      South          2       430    412.7925    413
        Bath         3       310    288.1981    288
        Exeter       1       190    124.5943    125
        Truro      0.5        12      0.0000      0

The **fractional** figures are the best fit. Of all figures that add up, have no store below zero
and keep any limits, they have the least sum of weight times squared change.

The **final** figures are the ones to plan with. The company goes to the nearest unit, and a half
goes up. Then each parent's children are rounded down, and its spare units go to those with the
largest remainders. A tie goes to the one that's first in the file.

## The forecast file
The file is CSV in UTF-8. It has a header, and then a row for each entry, in any order. Pass `-` in
place of its name to read it from standard input.
- `name` is unique in the file. Names match exactly, so `Leeds` and `leeds` are two entries.
- `parent` is another entry's name. It's empty for the company, and there's just one company. There
  can be any number of levels, and an entry with no children is a store.
- `forecast` is a number, such as `410`, `-3.5` or `1.2e3`.
- `weight` is a number above zero. The higher it is, the more the forecast is trusted.

Other columns, such as notes, are ignored. A malformed file gets no figures, and its mistakes are
listed on standard error with their lines.

## Limits
To keep figures within limits, list them in a second file. This one is examples/limits.csv:

    name,min,max
    Company,1000,1000
    Leeds,,350
    Truro,10,

Name it after `--limits`:

    out/reconcile examples/forecasts.csv --limits examples/limits.csv

The table then has three more columns:

    name        weight  original  fractional  final   min   max     at
    Company          5      1000   1000.0000   1000  1000  1000  fixed
      North          2       640    591.8261    592     -     -      -
        Leeds        1       410    350.0000    350     -   350    max
        York         1     265.5    241.8261    242     -     -      -
      South          2       430    408.1739    408     -     -      -
        Bath         3       310    284.5435    284     -     -      -
        Exeter       1       190    113.6304    114     -     -      -
        Truro      0.5        12     10.0000     10    10     -    min

When an entry meets a limit, the others are readjusted, above it, beside it and below it. `at` says
whether the final figure equals its `min`, its `max` or both (`fixed`).

The limits file is read by the same rules as the forecast file. Either file may be `-`, but not
both.
- `name` is an entry at any level, and may appear once. Entries needn't be listed.
- `min` and `max` are percentages or whole numbers, zero or more, such as `40`, `40.0` or `4e1`. An
  empty one is no limit, and equal ones fix the figure. A `min` can't be above its `max`.

One sheet can serve as both files, but its limits are only kept if you also name it after
`--limits`. If you leave that out and the header has both `min` and `max`, whatever their cells
hold, you still get the table and exit code 0, with this on standard error:

    reconcile: warning: the columns min and max are ignored without --limits

### Percentages
A `min` or `max` may be a percentage of that entry's own original forecast. Write a number, zero or
more, with `%` straight after it, such as `90%`, `97.5%` or `1.1e2%`. A row may mix one with a limit
in units, as examples/percentages.csv does:

    name,min,max
    Leeds,90%,110%
    York,90%,110%
    Bath,250,120%

Run it in the same way:

    out/reconcile examples/forecasts.csv --limits examples/percentages.csv

The table shows each limit in units:

    name        weight  original  fractional  final  min  max   at
    Company          5      1000   1020.5338   1021    -    -    -
      North          2       640    608.7770    609    -    -    -
        Leeds        1       410    369.7770    370  369  451    -
        York         1     265.5    239.0000    239  239  292  min
      South          2       430    411.7568    412    -    -    -
        Bath         3       310    287.9392    288  250  372    -
        Exeter       1       190    123.8176    124    -    -    -
        Truro      0.5        12      0.0000      0    -    -    -

A percentage stands for a limit in whole units, and then works like any other. A `min` is rounded up
and a `max` down, so no figure moves further than you allowed: York's 238.95 to 292.05 is 239 to
292. Take care with slow sellers, since **a `max` of 110% holds a forecast of 0.9 at zero**.

A percentage of a negative forecast is taken as it comes, so 90% of -10 is -9. A `min` below zero
holds nothing back.

### Limits that can't be kept
A row is refused if no whole number is between its percentages, if its `min` comes to more than its
`max`, or if its `max` comes to less than zero:

    reconcile: limits line 2: "C" has a forecast of 2.5, so no whole number is between its percentages: give its limits in units
    reconcile: limits line 3: "Leeds" has a min of 369, which is above its max of 300
    reconcile: limits line 4: "D" has a forecast of -10, so its max is below zero: give it in units

Limits on different rows can clash too. An entry needs at least its `min` and the sum of what its
children need. It allows at most its `max` and, if it has children, the sum of what they allow. Each
entry that needs more than it allows, and has no such clash below it, is reported at its own line:

    reconcile: limits line 2: "North" has a max of 500, but the entries below it need at least 520

## Slips that give wrong figures
The program can't tell these from sound files. Each gives **wrong figures with exit code 0** and no
warning, so check both of your files for them:
- A region whose stores are left out counts as a store, and is given units.
- An unquoted `1,200` is two cells, so a row that's also a cell short is read with the wrong
  numbers. Under `name,parent,forecast,weight,note`, the row `Leeds,North,1,200,1` has a forecast of
  1 and a weight of 200. Write `1200`.
- A file that's cut short can be valid. If `Leeds,,350` is cut to `Leeds,,35`, Leeds gets a `max` of
  35, and the rows after it are lost.
- Stray quotes, such as ditto marks, can hide a store or a limit if a row is also short, or if one
  is in the header.

## Finer points
**Stray quotes.** A quoted cell may run over several lines, but two stray quotes also make one cell
of the rows between them. So a file is refused if any cell, even in the header, has both a line
break and at least as many commas as separate the header's columns. That's four commas for five
columns, counting the ignored ones. A real note of several lines with that many commas is refused
too, and has to be put on one line. The rule can miss stray quotes if those rows also have a quoted
cell that begins with a comma, such as `","`.

**The order of mistakes.** The forecast file's mistakes come first. Then come the limits file's bad
rows, such as two percentages in the wrong order, then its unknown or repeated names, then rows that
can't be kept, and then clashes. Each stage only runs if those before it found nothing.

**Exit codes.** The code is 1 if a file is refused, 2 for a wrong command line or a file that can't
be read, and 3 if the table can't be written. A pipe that closes early, as with `| head`, ends the
program with code 141.

**Speed.** With up to ten levels or so, 100,000 stores take under a second, and a million take about
7 seconds and 700 MB. With limits on every entry, 100,000 stores take 1 to 4 seconds in files of up
to 200,000 entries, or about 11 seconds and 1 GB if each store has eight parents of its own. It can
take far longer if there are thousands of levels, or weights that are hundreds of powers of ten
apart.

## What's proved, and what's only tested
These are **proved** for any files, unless the run crashes, loses its pipe or runs out of memory:
- If a file is accepted, each row that isn't blank is read with exactly its names and numbers, and
  no cell breaks the rule on stray quotes. Lines between a cell's quotes don't count as rows.
- The entries are accepted just when they form one hierarchy, and each goes under its own parent.
- Each limit goes to the entry that it names. A percentage is of that entry's own forecast, and is
  never loosened.
- Limits that have been read, and that each name a different entry, are accepted if any whole
  figures could keep them all. No refusal says that a store has entries below it.
- Every parent is exactly the sum of its children, before and after rounding. Each final figure is
  its fractional figure rounded up or down. Without limits, no figure is below zero.
- Each entry has one row of the table, with its own numbers, figures and limits.
- A refused file gets exit code 1 and no figures. Any other gets the whole table, or else exit
  code 3. A whole table comes with a warning just when the header has both `min` and `max` and
  there's no `--limits`.
- The same files always give the same result.

Two things are **checked on every run**, by checks that are proved to pass nothing wrong. If one
fails, the program stops with exit code 101 and no figures.
- Each fractional figure is within 10^-18 of a unit of the exact best fit, so each final figure is
  that best fit rounded up or down.
- With limits, no figure is below zero or outside its limits.

The rest is **only tested**, in part against a slow, exact model of small files. That includes:
- The solver's answer passes those two checks, and nothing else crashes.
- The proofs cover reading, the hierarchy, the limits, the figures and the table one at a time. The
  code that joins them is only tested, and so are opening the files, reading the command line and
  dropping the spaces around quoted cells.
- Well-formed rows are accepted. Invalid CSV, wrong columns, bad numbers and limits that are
  misnamed or can't be kept are refused. Every message has the right words, numbers and line.
- The rule on stray quotes keeps them from hiding a row. That holds only if the header is sound,
  each line is a full row but for one stray quote at most, and no quoted cell begins with a comma.
- Each figure is rounded the way that's described above, ties included. The table's siblings are in
  the file's order, and its columns line up.
