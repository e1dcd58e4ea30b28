# reconcile

Adjusts store, region and company forecasts as little as possible so that they add up, in whole
units and with no store below zero.

    stet release -o out/reconcile
    out/reconcile examples/forecasts.csv

prints

    name        weight  original  fractional  final
    Company          5      1000   1019.9642   1020
      North          2       640    607.1717    607
        Leeds        1       410    375.8358    376
        York         1     265.5    231.3358    231
      South          2       430    412.7925    413
        Bath         3       310    288.1981    288
        Exeter       1       190    124.5943    125
        Truro      0.5        12      0.0000      0

**Fractional** is the best fit: of all figures that add up and have no store below zero, it has the
least sum of weight times squared change. **Final** is in whole units. The company goes to the
nearest unit, and a half goes up. Then each parent's children are rounded down, and its spare units
go to those with the largest remainders. A tie goes to the one that's first in the file.

A file of 100,000 stores takes under a second, and a million take about 7 seconds and 700 MB.

## The file
It's CSV in UTF-8, with a header and a row for each entry, in any order. Pass `-` to read it from
standard input.

    name,parent,forecast,weight
    Company,,1000,5
    North,Company,640,2
    Leeds,North,410,1

- `name` is unique in the file.
- `parent` is another entry's name, or empty for the company. There can be any number of levels, and
  an entry with no children is a store.
- `forecast` is a number, such as `410`, `-3.5` or `1.2e3`.
- `weight` is a number above zero. The higher it is, the more the forecast is trusted.

A malformed file gets no figures. Its mistakes go to standard error with their lines, and the exit
code is 1. The code is 2 for a wrong command line or a file that can't be read, and 3 if the table
can't be written.

## What's proved, and what isn't
These are **proved** of the figures that are worked out, for any tree, forecasts and weights
(`solve` in src/reconcile.stet):
- Every parent is exactly the sum of its children, before and after rounding.
- No store is below zero, before or after rounding.
- Each final figure is its fractional figure rounded up or down.

The best fit is **checked on every run**, and the program stops with code 101 and no figures if the
check fails. It's proved that fractional figures which pass the check are each within 10^-18 of a
unit of the exact best fit. That the solver always finishes and passes it is only tested.

The compiler ensures that the table depends only on the file's contents, so the same file always
gives the same result.

The rest is **only tested**: turning the file into the tree, forecasts and weights, refusing
malformed files, which siblings get the spare units, and printing the table. The tests compare the
printed figures with a slow model in exact fractions.
