# Reviews

## 2027-01-06, of a15be8c (limits and percentages)
**No bug found.** Tried on the built program:
- 40,000 random files of up to 70 entries, against a separate solver in exact fractions. They had
  ties, tight limits, percentages, negative forecasts and weights from 10^-30 to 10^30. The figures,
  spare units, limit columns and lines of the refusals all agreed.
- 1,500 trees of 20 to 200 levels, and files of 100,000 to a million stores. None panicked.
- 20,000 limits files with stray quotes, within rule 7 of NOTES.md. No limit was lost or moved.
- Odd numbers, percentages, names and line ends; a file given twice over, cut short or reached by a
  link or a pipe; the table piped back in; a full disk; the 24 given cases and README.md's examples
  of limits.

### For the owner to decide
None of these breaks a written rule, but each could hurt a user. The likeliest is first.
1. **One small forecast stops a run with `90%,110%` on every store** (NOTES.md, question 1). A
   forecast of 0.5, 1.5, 2.5 or 4.5 has no whole number in range. For 2.5 the message is `has a min
   of 3, which is above its max of 2`, and doesn't mention rounding. With only a `max` of `110%`, a
   store forecast at 0.9 is held at 0, even where the forecasts already add up.
2. **So does one negative forecast** (question 2). For -10, the message is `has a min of -9, which
   is above its max of -11`. With only the `max`, it ends `the entries below it need at least 0`,
   though a store has none below it.
3. **A file that's cut short can still be valid.** The first 40 bytes of examples/limits.csv end in
   `Leeds,,35`. Leeds then gets 35 and not 350, and Truro's limit is gone, with exit code 0.
4. **Stray quotes can hide a limit if a row is short too, or if one is in the header.** Rule 7 leaves
   both out, and README.md's warning names neither. With examples/forecasts.csv, each of these gives
   exit code 0 and no warning. York gets 252 from the left one, and Leeds 376 from the right.

       name,min,max,note        name,min,max,"note
       Leeds,,350,"             Leeds",,350,x
       York,,200"

The gaps that the owner has already accepted are as described. Stray quotes beside a cell such as
`","` drop a store or a limit, and `Leeds` and `leeds` count as two stores. One limit on a tree of
8,000 levels took 13 seconds. Weights that are far apart are slow too, as README.md warns: 100,000
stores with limits and weights of 1e-300 and 1e300 took 11 seconds.
