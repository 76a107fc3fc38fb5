# Rotation Fairness Simulator

Compares ways of rotating candidates' names across ballots. It runs each scheme in a process of its
own, weights the scheme's counts by each precinct's expected turnout, and reports every candidate's
exposure at every position, with the spread between the best-placed and the worst-placed.

## Running it

    stet build
    tmp/main --precincts examples/precincts.csv --candidates Ann,Bo,Cy --time-limit 10s examples/*.sh

The report begins like this, and goes on to a table of exposures for each scheme:

    3 candidates, 5 precincts, 2,367.75 ballots expected

    Spread in first position, fairest scheme first
    Scheme                 Best-placed  Worst-placed    Spread  Of ballots  Widest at any position
    examples/by-ballot.sh  Ann          Cy                3.16       0.14%                    3.16
    examples/by-pad.sh     Ann          Cy              201.85       8.53%                  201.85
    examples/fixed.sh      Ann          Bo, Cy        2,367.75     100.00%                2,367.75

- **The precincts** are a CSV table with the columns `size` and `turnout`. A turnout is a share, as
  in `0.625`, or a percentage, as in `62.5%`.
- **A row of totals is refused,** wherever it stands. That's one whose first cell, trimmed, ends in
  `total` or `totals` in any case, as `Grand Total` and `Subtotal` do.
- **A second row of headings is refused,** even if `--only` would leave it out. That's any later row
  with both a `size` cell and a `turnout` cell, as when two tables have been joined.
- **An exposure** is in ballots: the sum, over the precincts, of the scheme's count times the turnout.
- **The time limit** is elapsed time, for each scheme from its own start. One scheme runs for each
  core, unless you set `--jobs`. Schemes that run at once share the processors, and the one thread
  that checks their output, so if a scheme is near its limit, use `--jobs 1`. Time that the
  simulator spends suspended, as by Ctrl-Z, counts too. A scheme that hasn't been seen to end within
  its limit has timed out.
- **Excluded schemes** are named in the report, with the reason. Each scheme's exit, the end of its
  standard error and any total that failed are logged to standard error.
- **The exit code** is 0 if every scheme was compared, 1 if any was excluded, 2 if the options or
  the table can't be used, and 3 if the report couldn't be written.

## Rotating from one precinct to the next

An ordinary scheme is asked about each size once. One that's named by `--by-precinct` is asked about
every precinct, and is called `PATH (by precinct)`. Only that option may be repeated. Both kinds
share the jobs, the time limit and the ranking, and one file may be run both ways.

The option takes one file. A scheme that comes straight after that file, as with a `*`, is refused,
so repeat the option, or put the ordinary schemes first. One that follows another option or `--` is
an ordinary scheme.

Each of these examples gives a precinct one order, which is the list of candidates turned to begin at:
- **next-precinct.sh:** the next name for each precinct.
- **next-district.sh:** the next name for each new district, which is the first column in `--send`.
- **fewest-voters.sh:** the name that leads for the fewest voters so far, taking the largest
  precincts first. Ties go to the earlier name and row.

To compare them:

    tmp/main -p examples/precincts.csv -c Ann,Bo,Cy -t 10s --send district --detail \
      --by-precinct examples/by-precinct/next-precinct.sh \
      --by-precinct examples/by-precinct/next-district.sh \
      --by-precinct examples/by-precinct/fewest-voters.sh

    Scheme                                               Best-placed  Worst-placed    Spread  Of ballots  Widest at any position
    examples/by-precinct/fewest-voters.sh (by precinct)  Ann          Bo              165.10       6.98%                  165.10
    examples/by-precinct/next-district.sh (by precinct)  Ann          Cy              293.90      12.42%                  293.90
    examples/by-precinct/next-precinct.sh (by precinct)  Ann          Bo            1,178.50      49.78%                1,178.50

`--send district,precinct` gives those columns of the table to the by-precinct schemes. It refuses
`turnout`, since a scheme that's fitted to the forecast would look fairer than it is.

`--detail` shows where a spread comes from. After the exposures of each compared scheme, of either
kind, it adds a table like this. `Line` is the table's line on which the precinct's row begins.

    First position in each precinct under examples/by-precinct/fewest-voters.sh (by precinct)
    Line   district     Ann      Bo      Cy     Total
    2      North     775.00    0.00    0.00    775.00
    3      North       0.00    0.00  206.40    206.40
    4      South       0.00    0.00  621.25    621.25
    5      East        0.00  687.50    0.00    687.50
    6      South      77.60    0.00    0.00     77.60
    Total            852.60  687.50  827.65  2,367.75

## A race that covers only part of the table

`--only district=North,South` keeps the precincts whose cell in that column is one of those values,
in the table's order. The amounts and the ranking are those of a table that holds just these rows,
and the report's second line says what was kept:

    tmp/main -p examples/precincts.csv -c Ann,Bo,Cy -t 10s --only district=North,South \
      --by-precinct examples/by-precinct/next-precinct.sh

    3 candidates, 4 precincts, 1,680.25 ballots expected
    Only where district is North or South

    Spread in first position, fairest scheme first
    Scheme                                               Best-placed  Worst-placed  Spread  Of ballots  Widest at any position
    examples/by-precinct/next-precinct.sh (by precinct)  Ann          Bo            646.20      38.46%                  646.20

- **The column's name** comes before the first `=`, and may be in any case. It needn't be in `--send`.
  It can't be `turnout`, since the forecast would then decide what the schemes are sent.
- **Values and cells** are trimmed and then compared exactly, so `north` isn't `North`, and `01`
  isn't `1`.
- **A row that's left out** still has to be well-formed, with the right number of cells, but its
  size, turnout and sent cells aren't checked, and it may be a row of totals. Line numbers are
  always the file's own.
- **It exits with 2,** before any scheme starts, if there's no `=`, if the name or a value is blank,
  if the table has no such column or two, or if a value matches no precinct. That value is named.

## Limits

- A row of totals whose label doesn't end in `total` or `totals`, such as `Sum`, counts as a precinct.
- A pause, as by Ctrl-Z, can make a sound scheme time out.
- `--only` leaves out a row whose cell is blank, as under a merged cell, or has a no-break space
  after the value.
- A comma always separates candidates' names, and values in `--only`.
- Schemes share the current folder, so those that use the same scratch file need `--jobs 1`.

## Writing a scheme

A scheme is an executable file, and runs with your rights. Its one argument is the number of
candidates, and its standard input has each precinct size on a line, once, from the smallest up.
A by-precinct scheme gets a line for each precinct instead, in the table's order. It has the size,
and then each cell that `--send` names, trimmed and after a tab, even if it's empty.

For each line of its input in turn, it prints a line for each candidate, in the order of
`--candidates`. That says how many of the precinct's ballots put the candidate first, second and so
on. Each line and each column has to add up to the size. Then it exits with 0. It may answer as it
reads, or read everything first.

    $ echo 10 | examples/by-ballot.sh 3
    4 3 3
    3 4 3
    3 3 4

## What's proved

These hold for both kinds of scheme. The proofs begin once the options and the table's rows have been
read. Of the printed report, they cover only the `Only where` line.

**The options and the table:**
- The code that watches the schemes gets their paths and kinds, the candidates, the time limit,
  `--jobs` if it's given, `--detail` and the table with its sent columns, all unchanged. Nothing else
  starts a program.

**`--only`:**
- Every precinct in the run comes from a row whose trimmed cell in that column is one of the values.
  A row that's found to match is never dropped. That it's kept just once is only tested.
- That column is never the turnout's.
- A row gives the same size, turnout and sent cells on whatever line it stands.
- If the option is given, the report says `Only where` straight after its summary.

**The precincts in the run:**
- None comes from a row that's recognized as totals or headings, and `--only` is never asked about a
  row that's recognized as headings. Recognizing those rows is only tested.
- Every precinct's turnout is counted once, under its own size.
- An ordinary scheme's input has each of their sizes once, from the smallest up, and no others. A
  by-precinct scheme's has just a line for each precinct, in order, with its size and its sent cells.
- The turnout's column is never among the sent ones, and a row's turnout has no say in its size or
  its sent cells. Precincts that differ only in their turnouts give a scheme the same input.
- No sent cell holds a tab, CR or newline.

**A scheme's verdict,** from the bytes that it was seen to print by its deadline, and the way that its
process ended:
- It's accepted exactly when it was seen to exit with 0 by its deadline, left nothing running, and
  printed sound output. That means just what "Writing a scheme" asks for, with every line and column
  adding up, as defined in src/soundness.stet and src/output_format.stet. Otherwise it's excluded,
  with no numbers to report.
- If its exit is seen after its deadline, the reason is that it timed out, unless a fault in its
  output was seen in time.
- Each exposure is the sum, over the precincts, of the scheme's count for that candidate and position
  times the precinct's turnout. An ordinary scheme's count is the one for the precinct's size.
- So a scheme that gives each precinct the counts that it gives that size has the same exposures
  either way.
- Each amount in the detail is the scheme's first-position count for that precinct, times its
  turnout. A candidate's amounts add up exactly to their exposure in first position.
- Each candidate's exposures add up to the expected ballots, and so do each position's.
- A scheme is only stopped before its time limit if nothing that it might still print could make it
  sound. The fault that stopped it is then the reason, however it ends.
- Checking a scheme's output can't crash the simulator, whatever it prints, short of 2^63 lines.
  That logging and reporting the verdict don't crash it is only tested.

**Order and timing.** Stet's process library feeds the schemes, reads them and stops them at the time
limit. What's proved is how the simulator uses it:
- A scheme's deadline is the time limit after a reading of the clock from before it was started, and
  is never moved once it runs. Its output and its exit are timed by a reading from after they arrived.
  So a scheme that ran past its limit is never compared, wherever the simulator was paused.
- Recording one scheme's output or exit changes nothing for another, and recording two schemes' in
  either order gives the same results.
- Output that's seen in time may arrive in pieces of any size, and the verdict and reason are the
  same.
- Each piece of output and each exit that the library reports in time is recorded for that scheme,
  and nothing else is. That it's recorded just once is only tested.
- The library is given the whole time limit for each scheme, and is only told to stop one sooner for
  a fault in its output.
- The code that watches the schemes never prints, writes to the log or reads a file. Between starting
  one scheme and the next, it asks the library to attend to those that are running.

**The ranking,** of the verdicts that it's given:
- A spread is the real gap between the candidates with the most and the least exposure, and those
  candidates are found with all their ties, each once.
- Each scheme is listed once, with its own verdict and spreads. That every scheme's verdict reaches
  the ranking, unchanged and under the right name, is only tested.
- Compared schemes are in order of their spread in first position, then their widest spread, then
  their name. Excluded ones are by name.
- Schemes with different names get the same ranking in whatever order their verdicts are given.

## What's only tested

- Reading the command line and the table: finding the columns by name, and that each row that's kept
  becomes one precinct, in order, with the right size, turnout and line. Also the refusal of a scheme
  that comes straight after a value of `--by-precinct`, and of a row of totals or headings.
- That `--only` looks at every row, doesn't check the size, turnout or sent cells of one that's left
  out, refuses a value that matches none, and has the right name and values in its `Only where` line.
  Whole reports are compared with those for tables that are cut down by hand, one of them from a
  million rows.
- Running the processes: that each scheme's program is started and sent its input, waiting for a
  turn, using all the jobs again after a busy file, stopping a scheme at its limit, that one that ends
  in time is seen to, the log, and leaving nothing running. The scripts in test/ try real processes, a
  suspended simulator, a log that isn't being read, a million precincts, and 180,000 with by-precinct
  schemes and `--detail`.
- The example schemes.
- That an excluded scheme's reason describes what went wrong, and its wording. Only the check that
  finds a broken total is proved to name a line or column that's wrong, with its real sum.
- Printing the report, including its amounts, its percentages and the detail's rows, and the exit
  code. Whole reports are compared with a model that lays out every ballot, and with each other in
  different finishing orders and with the output split in different places.

## What's checked as it runs

- A scheme has ended before its outcome is read, the log's queue has room for its exit, and an
  amount is never rounded as it's printed. If any of these were false, the simulator would panic and
  print no report.
