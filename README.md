# Rotation Fairness Simulator

Appearing first on a ballot wins votes, so election officials rotate the candidates' names from one
ballot or precinct to another. This program compares ways of doing that, and shows which one shares
the positions most evenly among the candidates.

- A **scheme** is a way of rotating the names, written as a small program. Given a precinct's size,
  it prints how many of that precinct's ballots put each candidate in each position.
- A candidate's **exposure** at a position is the number of voters who are expected to see them
  there. It's the scheme's count times the precinct's turnout, added up over all the precincts.
- The **spread** at a position is the gap between the candidates with the most and the least
  exposure. The smaller it is, the fairer the scheme.

## Comparing schemes

You need a CSV table of precincts, with the columns `size` and `turnout`. The size is the number of
ballots that are printed. The turnout is the part of them that you expect to be cast, either as a
share, such as `0.625`, or as a percentage, such as `62.5%`. This is examples/precincts.csv:

    precinct,district,size,turnout
    Mill Road,North,1250,62%
    Dockside,North,430,48%
    Old Town,South,875,71%
    Hillcrest,East,1250,55%
    Farm Lane,South,97,80%

There are three schemes in examples/. by-ballot.sh rotates the names on every ballot, by-pad.sh
rotates them on every pad of 100, and fixed.sh never does. To compare them for three candidates, and
give each scheme ten seconds to answer, run this from the project's folder:

    stet build
    tmp/main --precincts examples/precincts.csv --candidates Ann,Bo,Cy --time-limit 10s examples/*.sh

It logs a line as each scheme ends, and then prints a report that begins like this:

    3 candidates, 5 precincts, 2,367.75 ballots expected

    Spread in first position, fairest scheme first
    Scheme                 Best-placed  Worst-placed    Spread  Of ballots  Widest at any position
    examples/by-ballot.sh  Ann          Cy                3.16       0.14%                    3.16
    examples/by-pad.sh     Ann          Cy              201.85       8.53%                  201.85
    examples/fixed.sh      Ann          Bo, Cy        2,367.75     100.00%                2,367.75

### Reading the report

Each line is a scheme, and the fairest is at the top. Under by-pad.sh, Ann is first on the most
ballots and Cy on the fewest. Ann is first for 201.85 more voters than Cy is, and that spread is
8.53% of the ballots that are expected. The last column is the largest spread at any position, which
breaks a tie between schemes. If that's tied too, they're listed by name.

The report goes on to a table of exposures for each scheme, such as this one:

    Exposure under examples/by-pad.sh
    Position         1         2         3     Total
    Ann         913.10    711.25    743.40  2,367.75
    Bo          743.40    913.10    711.25  2,367.75
    Cy          711.25    743.40    913.10  2,367.75
    Total     2,367.75  2,367.75  2,367.75
    Spread      201.85    201.85    201.85

Here 913.10 voters are expected to see Ann first, and 711.25 to see Cy first. Every candidate's row
and every position's column adds up to the expected ballots.

## Rotating from one precinct to the next

The schemes above are **ordinary** ones, which are asked about each size once. A scheme that you name
with `--by-precinct` is asked about every precinct instead, so it can treat two of the same size
differently. The report calls it `PATH (by precinct)`. Both kinds run together, under the same time
limit, and are ranked together. One file may be run both ways.

Each of these examples gives a whole precinct one order, and they differ in which name leads it:
- next-precinct.sh moves on to the next name for each precinct.
- next-district.sh moves on for each new district, which it takes from the first column in `--send`.
- fewest-voters.sh takes the largest precincts first, and picks the name that leads for the fewest
  voters so far. Ties go to the earlier name and row.

This command compares them, using the short forms of the options above:

    tmp/main -p examples/precincts.csv -c Ann,Bo,Cy -t 10s --send district --detail \
      --by-precinct examples/by-precinct/next-precinct.sh \
      --by-precinct examples/by-precinct/next-district.sh \
      --by-precinct examples/by-precinct/fewest-voters.sh

    Scheme                                               Best-placed  Worst-placed    Spread  Of ballots  Widest at any position
    examples/by-precinct/fewest-voters.sh (by precinct)  Ann          Bo              165.10       6.98%                  165.10
    examples/by-precinct/next-district.sh (by precinct)  Ann          Cy              293.90      12.42%                  293.90
    examples/by-precinct/next-precinct.sh (by precinct)  Ann          Bo            1,178.50      49.78%                1,178.50

`--send` gives columns of the table to the by-precinct schemes. To send several, put commas between
them, as in `--send district,precinct`.

`--detail` shows where a spread comes from. After the exposures of each compared scheme, of either
kind, it adds a table like this. `Line` is the table's line on which the precinct's row begins.

    First position in each precinct under examples/by-precinct/fewest-voters.sh (by precinct)
    Line   district     Ann      Bo      Cy     Total
    2      North     775.00    0.00    0.00    775.00
    3      North       0.00    0.00  206.40    206.40
    4      South       0.00    0.00  621.25    621.25
    5      East        0.00  687.50    0.00    687.50
    6      South      77.60    0.00    0.00     77.60
    Total            852.60  687.50  827.65  2,367.75

## A race that covers only part of the table

`--only district=North,South` keeps the precincts whose cell in that column is one of those values,
in the table's order. The amounts and the ranking are those of a table that holds just these rows,
and the report's second line says what was kept:

    tmp/main -p examples/precincts.csv -c Ann,Bo,Cy -t 10s --only district=North,South \
      --by-precinct examples/by-precinct/next-precinct.sh

    3 candidates, 4 precincts, 1,680.25 ballots expected
    Only where district is North or South

    Spread in first position, fairest scheme first
    Scheme                                               Best-placed  Worst-placed  Spread  Of ballots  Widest at any position
    examples/by-precinct/next-precinct.sh (by precinct)  Ann          Bo            646.20      38.46%                  646.20

The column's name comes before the first `=`, may be in any case, and needn't be in `--send`. Values
and cells are trimmed and then compared exactly, so `north` isn't `North`, and `01` isn't `1`.

A row that's left out still has to be well-formed, with the right number of cells. But its size,
turnout and sent cells aren't checked, and it may be a row of totals. Line numbers are always the
file's own.

## Writing a scheme

A scheme is an executable file, and runs with your rights. Its one argument is the number of
candidates, and its standard input has each precinct size on a line, once, from the smallest up.
A by-precinct scheme gets a line for each precinct instead, in the table's order. That line has the
size, and then each cell that `--send` names, trimmed and after a tab, even if it's empty.

For each line of its input in turn, the scheme prints a line for each candidate, in the order of
`--candidates`. That says how many of the precinct's ballots put the candidate first, second and so
on. Each line and each column has to add up to the size. Then the scheme exits with 0. It may answer
as it reads, or read everything first.

    $ echo 10 | examples/by-ballot.sh 3
    4 3 3
    3 4 3
    3 3 4

## When something goes wrong

The program exits with 0 if every scheme was compared, 1 if any was excluded, 2 if the options or the
table can't be used, and 3 if the report couldn't be written.

### Excluded schemes

A scheme that fails, times out or prints counts that don't add up is excluded. The report names it
with the reason, and uses none of its numbers. The log, on standard error, has each scheme's exit,
the end of its own error messages and any total that failed.

The time limit is elapsed time, for each scheme from its own start, and a scheme has timed out unless
it's seen to end within that. Time that the simulator spends suspended, as by Ctrl-Z, counts too.

One scheme runs for each core, unless you set `--jobs`. Schemes that run at once share the
processors, and the one thread that checks their output. So if one is near its limit, use `--jobs 1`.

### Refusals

A mistake in the options or the table is refused before any scheme starts. These may surprise you:
- **A row of totals** is refused wherever it stands, unless `--only` leaves it out. That's a row whose
  first cell, trimmed, ends in `total` or `totals` in any case, as `Grand Total` and `Subtotal` do.
- **A second row of headings** is refused, even if `--only` would leave it out. That's any later row
  with both a `size` cell and a `turnout` cell, as when two tables have been joined.
- **A repeated option** is refused, unless it's `--by-precinct`.
- **A scheme straight after the file of `--by-precinct`** is refused, since that option takes only one
  and a `*` may give it several. Repeat the option, or put the ordinary schemes first. A scheme that
  follows another option or `--` is an ordinary one.
- **The turnout** can't be named in `--send` or `--only`. A scheme that was fitted to the forecast
  would look fairer than it is, so the forecast has no say in what a scheme is sent.
- **`--only`** is refused if it has no `=`, if its name or a value is blank, or if the table has no
  such column or two. It's also refused if a value matches no precinct, and that value is named.

## Limits

- A row of totals whose label doesn't end in `total` or `totals`, such as `Sum`, counts as a precinct.
- A pause, as by Ctrl-Z, can make a sound scheme time out.
- `--only` leaves out a row whose cell is blank, as under a merged cell, or has a no-break space
  after the value.
- A comma always separates candidates' names, and values in `--only`.
- Schemes share the current folder, so those that use the same scratch file need `--jobs 1`.

## What's proved, and what's only tested

Stet proves the rules below for every input, and for both kinds of scheme. The proofs begin once the
options and the table's rows have been read, and of the printed report they cover only the
`Only where` line. They trust what the simulator is told about each scheme's output and exit.

**The amounts are right.**
- Each exposure is the scheme's own counts times the turnouts, with every precinct counted once. Each
  candidate's exposures add up to the expected ballots, and so do each position's.
- A scheme that gives each precinct the counts that it gives that size has the same exposures
  whichever way it's run.
- Each amount in the detail is the precinct's count for first position times its turnout, and a
  candidate's amounts add up exactly to their exposure there.
- A spread is the real gap between the best-placed and worst-placed candidates, with all ties found.

**Just the sound schemes are compared.**
- A scheme is compared if, and only if, it was seen in time to print what "Writing a scheme" asks for
  and to exit with 0, leaving nothing running. Otherwise it has no numbers to report.
- A scheme that ran past its time limit is never compared, even if the simulator was paused. The
  simulator only stops one sooner if nothing that it might still print could make it sound.
- One scheme's output and exit change nothing for another, and so long as they're seen in time, it
  makes no difference which scheme's come first, or in what pieces the output arrives.
- The ranking has each result that it's given once, in the order that's described above. Schemes with
  different names get the same ranking in whatever order their results are given.
- Checking a scheme's output can't crash the simulator, whatever it prints, short of 2^63 lines.

**The schemes are asked about the right precincts.**
- The run uses the options and the table as they were read.
- The input that's made for a scheme is just what "Writing a scheme" describes, and changing only
  turnouts never changes it.
- No row that's recognized as totals or headings becomes a precinct.
- With `--only`, every precinct comes from a row that matches, no row that's found to match is
  dropped, and the report has its `Only where` line.

**These are only tested:**
- Tests cover reading the options and the table, with their refusals. That includes recognizing rows
  of totals and headings, and that `--only` looks at every row and keeps a matching one just once.
- Tests cover starting the schemes, sending their input, taking turns, taking each piece of output
  just once, noticing an exit in time, stopping a scheme at its limit and leaving nothing running.
  They use real processes too, with tables of up to a million precincts.
- Tests cover the printed report and the exit code: that each result appears under the right name,
  with the right amounts and percentages, or with a reason that describes what went wrong. Whole
  reports are compared with a model that lays out every ballot.
- Tests cover the log, that logging and reporting don't crash, and the example schemes.

Three things are checked on every run instead: that a scheme has ended before its result is used,
that its exit can be queued for the log, and that no amount is rounded as it's printed. If one were
false, the simulator would stop with an error and print no report.
