# Reviews

## 2027-01-07, at 825cb09

**No bug was found.**

### What was tried, on the built program
- **Amounts:** 600 random tables, each with seven schemes of both kinds, `--send`, `--detail` and
  usually `--only`. The exposures, spreads, percentages, ranking and line numbers all matched a
  separate model that uses exact fractions.
- **Tables and options:** odd sizes and turnouts, the nine-trillion limit, byte-order marks, CR and
  CR LF, stray quotes, cells of several lines, Latin-1, UTF-16, repeated options and similar names.
  Also a table that's cut short, read from a pipe or replaced during the run.
- **Schemes:** ones that flood either stream, ignore signals, leave helpers behind, answer after
  exiting, can't be started or are reached by a link. Also limits of 17 to 80 open files, a killed
  simulator, and a full or closed report or log. Nothing was left running or held up the report.
- **Size:** 180,000 precincts with 12 candidates and `--detail` (18 s, 371 MB), a 1 GB table (up to
  5 s and 3.2 GB), 1,000 candidates (3 s) and 2,000 schemes (3 s).

### For the owner to decide
Each of these follows the rules as they're written, but could hurt a user. The first four exit
with 0. The figures in 1 to 3 are for examples/precincts.csv and the candidates Ann, Bo and Cy.

1. **`--only` leaves out a row whose cell only looks like the value.** With a no-break space after
   Dockside's `North`, `--only district=North` reports 1 precinct and 775 ballots, and not 2 and
   981.4. The value still matches another row, so nothing is refused. Should a cell that differs
   from a value only in case or in such spaces be pointed out?
2. **`--by-precinct` takes just one file, and any after it are run as ordinary schemes,** as happens
   with a `*`. `--by-precinct fewest-voters.sh next-precinct.sh` gives next-precinct.sh a spread of
   56.33%, where by precinct it has 49.78%. The only sign is that its name lacks `(by precinct)`.
   Should a file straight after that option's value be refused?
3. **A spreadsheet's row of totals counts as a precinct.** Adding `Total,,3902,60.68%` doubles the
   expected ballots, and takes by-pad.sh from 8.53% to 4.29%. Should a last row whose size is the sum
   of the others be pointed out?
4. **A comma in a value can select the wrong precincts.** NOTES.md says that a value can't hold one.
   In a table with the districts `Mill Road, East`, `Mill Road` and `East`,
   `--only 'district=Mill Road, East'` keeps the last two and not the first. The report does say
   `Mill Road or East`. Should there be a way to quote a value?
5. **Checking other schemes' output can make a sound scheme time out,** as README.md and rule 4 of
   NOTES.md warn. A scheme that prints a ready-made answer for 180,000 precincts and 10 candidates
   takes 0.7 s alone. With `-t 2s` on four cores, four copies of it are all excluded, and all are
   compared with `--jobs 1`. One copy is also excluded beside three schemes that print blank lines
   without end. The reason is just "it timed out". Should it suggest `--jobs 1`?

## 2027-01-07, at 043635c

**Two small bugs were found,** both in running the schemes. Neither changes an amount. In what
follows, `rotation` stands for `tmp/main -p examples/precincts.csv -c Ann,Bo,Cy`.

### Bugs, worst first
1. **A scheme that overruns its time limit is ranked, if it ends while the simulator is suspended.**
   - **Input:** slow.sh is an sh script with the line `sleep 5; exec examples/by-pad.sh "$1"`. Run
     `rotation -t 2s slow.sh`, press Ctrl-Z within a second, wait six seconds, and type `fg`.
   - **Right answer:** slow.sh is excluded with "it timed out", and the exit code is 1, as happens
     without the Ctrl-Z. SPEC.md excludes a scheme that times out, README.md says that the limit is
     elapsed time, and NOTES.md says that a suspended simulator leaves the schemes' clocks running.
   - **What it did:** it ranked slow.sh, with a spread of 8.53%, and exited with 0, in three runs of
     three. Neither the report nor the log says that the scheme overran.
2. **One scheme's file being open for writing makes the rest of the run go one scheme at a time.**
   - **Input:** one.sh is like slow.sh with `sleep 1`, and busy.sh is a copy of it. Hold that open for
     half a second, as a slow copy would, with `sleep 0.5 >> busy.sh &`. At once, run
     `rotation -t 5s -j 4 one.sh busy.sh $(yes one.sh | head -n 10)`.
   - **Right answer:** the twelve schemes run four at a time, in about 3 s, as they do if the file
     isn't open. NOTES.md allows fewer only if the open files or processes have been used up.
   - **What it did:** it took 12 s, with no word of why, though the file had long been closed. If the
     file stays open, busy.sh is excluded ("it's busy"), and the other eleven take 11 s.

### What was tried, on the built program
- **The example schemes:** all six, on 400 random tables, against a separate exact model, with sizes
  past 2^32 and districts such as `1`, `1.0`, `nan` and a blank. All matched.
- **Reasons and the log:** 2,500 outputs, most of them damaged, with binary standard error and odd
  candidates' names. Nothing panicked or split a log line, and each total that was named was real.
- **How it's started:** on a terminal, with Ctrl-S and `stty tostop`, with signals ignored or
  blocked, with closed or non-blocking streams, and with odd time limits and spellings of options.
- **Schemes:** ones that use the terminal, `tee`, `timeout`, Python's process pools or the simulator
  itself, or that have odd names. Nothing was left running.
- **Size:** 135 candidates on 20,000 precincts (8 s), 200 schemes with `--detail` (3 s), 16,000 sent
  columns (1 s), a million different sizes (3 s), and a 32 KB cell in the detail (1 s, 1.2 GB).

### For the owner to decide
These are numbered on from the five above. All but the last exit with 0.

6. **Schemes that use the same scratch file can get each other's counts,** since they run at once in
   one folder. Wrappers for fixed.sh and by-ballot.sh that each write out.tmp, and print it a moment
   later, both show 0.14%. With `--jobs 1`, fixed.sh has its real 100.00%. Should README.md warn of it?
7. **`--only` drops rows under a spreadsheet's merged cell,** which are saved with that cell blank.
   If Dockside's district is blank, `--only district=North` reports 775 ballots, and not 981.4.
   next-district.sh takes all such blanks for one more district. Should blanks be pointed out?
8. **`--only` hides that two tables were joined.** The second row of headings, which is refused in a
   full run, is left out like any other row. The table joined to itself gives North 1,962.8 ballots.
   If the second table has `district` and `precinct` the other way round, its North rows are dropped.
   Should a later row of headings be refused?
9. **A comma in a candidate's name makes two candidates.** `-c 'Ann,Bo Diaz, Jr.,Cy'` is a race of
   four, in which by-pad.sh has 8.61% and not 8.53%. Should there be a way to quote a name, as in 4?
10. **Ctrl-Z can make a sound scheme time out,** since its clock runs while nothing feeds or reads it.
    A scheme that takes just over 1 s on 20,000 precincts is excluded under `-t 2s` after a pause of
    4 s. Should the time that's spent suspended count? The answer bears on bug 1 too.
