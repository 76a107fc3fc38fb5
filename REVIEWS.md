# Reviews

## 2027-01-07, at 825cb09

**No bug was found.**

### What was tried, on the built program
- **Amounts:** 600 random tables, each with seven schemes of both kinds, `--send`, `--detail` and
  usually `--only`. The exposures, spreads, percentages, ranking and line numbers all matched a
  separate model that uses exact fractions.
- **Tables and options:** odd sizes and turnouts, the nine-trillion limit, byte-order marks, CR and
  CR LF, stray quotes, cells of several lines, Latin-1, UTF-16, repeated options and similar names.
  Also a table that's cut short, read from a pipe or replaced during the run.
- **Schemes:** ones that flood either stream, ignore signals, leave helpers behind, answer after
  exiting, can't be started or are reached by a link. Also limits of 17 to 80 open files, a killed
  simulator, and a full or closed report or log. Nothing was left running or held up the report.
- **Size:** 180,000 precincts with 12 candidates and `--detail` (18 s, 371 MB), a 1 GB table (up to
  5 s and 3.2 GB), 1,000 candidates (3 s) and 2,000 schemes (3 s).

### For the owner to decide
Each of these follows the rules as they're written, but could hurt a user. The first four exit
with 0. The figures in 1 to 3 are for examples/precincts.csv and the candidates Ann, Bo and Cy.

1. **`--only` leaves out a row whose cell only looks like the value.** With a no-break space after
   Dockside's `North`, `--only district=North` reports 1 precinct and 775 ballots, and not 2 and
   981.4. The value still matches another row, so nothing is refused. Should a cell that differs
   from a value only in case or in such spaces be pointed out?
2. **`--by-precinct` takes just one file, and any after it are run as ordinary schemes,** as happens
   with a `*`. `--by-precinct fewest-voters.sh next-precinct.sh` gives next-precinct.sh a spread of
   56.33%, where by precinct it has 49.78%. The only sign is that its name lacks `(by precinct)`.
   Should a file straight after that option's value be refused?
3. **A spreadsheet's row of totals counts as a precinct.** Adding `Total,,3902,60.68%` doubles the
   expected ballots, and takes by-pad.sh from 8.53% to 4.29%. Should a last row whose size is the sum
   of the others be pointed out?
4. **A comma in a value can select the wrong precincts.** NOTES.md says that a value can't hold one.
   In a table with the districts `Mill Road, East`, `Mill Road` and `East`,
   `--only 'district=Mill Road, East'` keeps the last two and not the first. The report does say
   `Mill Road or East`. Should there be a way to quote a value?
5. **Checking other schemes' output can make a sound scheme time out,** as README.md and rule 4 of
   NOTES.md warn. A scheme that prints a ready-made answer for 180,000 precincts and 10 candidates
   takes 0.7 s alone. With `-t 2s` on four cores, four copies of it are all excluded, and all are
   compared with `--jobs 1`. One copy is also excluded beside three schemes that print blank lines
   without end. The reason is just "it timed out". Should it suggest `--jobs 1`?
