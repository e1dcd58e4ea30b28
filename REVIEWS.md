# Reviews

## 2027-01-06, of a15be8c (limits and percentages)
**No bug found.** Tried on the built program:
- 40,000 random files of up to 70 entries, against a separate solver in exact fractions. They had
  ties, tight limits, percentages, negative forecasts and weights from 10^-30 to 10^30. The figures,
  spare units, limit columns and lines of the refusals all agreed.
- 1,500 trees of 20 to 200 levels, and files of 100,000 to a million stores. None panicked.
- 20,000 limits files with stray quotes, within rule 7 of NOTES.md. No limit was lost or moved.
- Odd numbers, percentages, names and line ends; a file given twice over, cut short or reached by a
  link or a pipe; the table piped back in; a full disk; the 24 given cases and README.md's examples
  of limits.

### For the owner to decide
None of these breaks a written rule, but each could hurt a user. The likeliest is first.
1. **One small forecast stops a run with `90%,110%` on every store** (NOTES.md, question 1). A
   forecast of 0.5, 1.5, 2.5 or 4.5 has no whole number in range. For 2.5 the message is `has a min
   of 3, which is above its max of 2`, and doesn't mention rounding. With only a `max` of `110%`, a
   store forecast at 0.9 is held at 0, even where the forecasts already add up.
2. **So does one negative forecast** (question 2). For -10, the message is `has a min of -9, which
   is above its max of -11`. With only the `max`, it ends `the entries below it need at least 0`,
   though a store has none below it.
3. **A file that's cut short can still be valid.** The first 40 bytes of examples/limits.csv end in
   `Leeds,,35`. Leeds then gets 35 and not 350, and Truro's limit is gone, with exit code 0.
4. **Stray quotes can hide a limit if a row is short too, or if one is in the header.** Rule 7 leaves
   both out, and README.md's warning names neither. With examples/forecasts.csv, each of these gives
   exit code 0 and no warning. York gets 252 from the left one, and Leeds 376 from the right.

       name,min,max,note        name,min,max,"note
       Leeds,,350,"             Leeds",,350,x
       York,,200"

The gaps that the owner has already accepted are as described. Stray quotes beside a cell such as
`","` drop a store or a limit, and `Leeds` and `leeds` count as two stores. One limit on a tree of
8,000 levels took 13 seconds. Weights that are far apart are slow too, as README.md warns: 100,000
stores with limits and weights of 1e-300 and 1e300 took 11 seconds.

## 2027-01-06, of fcd43ed (where the review above didn't look)
**No bug found.** Tried on the released program:
- Rules 10 and 12 of NOTES.md, against releases from before limits (0af680d) and before percentages
  (6fea104). 10,000 sound or damaged files got the same output, messages and exit code, and 100,000
  stores took about as long.
- 50,000 forecast files with stray quotes put in at random, within rule 7. No entry was lost.
- 10,000 files with byte order marks, blank rows, notes of several lines and spaces around quotes,
  which got the same table as their tidy forms. In 10,000 more, each bad row got its right line.
- All 299,592 cells of up to six characters from `01.eE+-_`. Just the numbers were accepted.
- 30,000 small trees, half of them with numbers from 5e-324 to 1e300 or near 2^63 and 2^64. None
  panicked, even with tight limits. Limits that hold nothing back changed no final figure, and nor
  did reconciling the final figures again. In the ordinary half, scaling the weights changed no
  figure, and shuffling the rows changed no fractional one.
- A million bad rows or blank rows, a cycle of 100,000 entries, 100,000 tied stores, 16,384 columns
  and a note of 20 MB. Each took under 2 seconds.
- Wrong command lines, odd file names, closed standard input and output, and names in several
  scripts or with terminal escapes.

### For the owner to decide
The four gaps above are still open. These break no written rule either, and each gives exit code 0
and no warning. The likeliest is first.

5. **If one sheet serves as both files, forgetting `--limits` ignores its limits.** Leeds gets 400
   here, and the only sign is that the table has no `min`, `max` and `at`. Rule 10 asks for this.

       name,parent,forecast,weight,min,max
       Company,,600,1,,
       Leeds,Company,400,1,,350
       York,Company,200,1,,

6. **A region whose stores are left out counts as a store**, as NOTES.md says. Without the rows for
   Leeds and York, examples/forecasts.csv gives North 598 units, which go to no real store.
7. **A thousands comma shifts a row's numbers if the row also leaves off its last cell.** Leeds is
   read with a forecast of 1 and a weight of 200. It gets 4 and York 898, though 1,200 and 300
   already add up. A row that has the comma and all its cells is refused.

       name,parent,forecast,weight,note
       Company,,1500,1,
       Leeds,Company,1,200,1
       York,Company,300,1,

8. **Gap 4 can hide a store too.** York's row is a cell short here. The table has no York, and Leeds
   gets 500.

       name,parent,forecast,weight,note
       Company,,600,1,
       Leeds,Company,400,1,"
       York,Company,200,1"

As README.md warns, names match exactly, so `Zürich` with `ü` as one character and as `u` plus an
accent are two stores that look the same. One weight of 1e-999 among 100,000 stores took 11 seconds.

## 2027-01-07, the owner's decisions
All eight gaps above are decided, and none is open.
- 1 and 2: the rounding and the refusals stand (NOTES.md, rules 15 and 16), and the messages now
  give the forecast as the cause.
- 5: the table stands, and comes with a warning (rule 13).
- 3, 4, 6, 7 and 8: the behavior stands, and README.md warns of each.
