# Notes

## Rules that must always hold
These hold for ordinary and by-precinct schemes alike.
1. In every scheme that's compared, each candidate's exposures add up to the expected ballots cast,
   and so do each position's.
2. Every precinct in the run counts once, weighted by its own turnout, and no row of headings or row
   that's labeled as totals counts at all. So a scheme that looks only at sizes has the same exposures
   either way, and the detail adds up exactly to the first-position exposures.
3. A scheme that fails, runs past its time limit or prints a count that breaks the totals is never
   compared. It's named as excluded, and none of its numbers are used.
4. A sound scheme is never excluded or changed by what another scheme prints or how that one ends,
   or by a log that isn't being read. But it does share the machine's time with the others, since the
   limit is elapsed time.
5. The report is the same whatever order the schemes finish in.
6. The spread is the real gap between the best-placed and the worst-placed candidate.
7. No scheme holds up the report past its time limit, or is left running afterward, unless it
   attacks the simulator's own processes. Schemes are trusted not to.
8. Changing only turnouts never changes what any scheme is sent.
9. No precinct is left out without the report saying that it covers only part of the table. The
   amounts and the ranking are then the same as for a table that was cut down by hand.

## Other rules that a user would notice

### The options
- Candidates' names can't be blank, or differ only in case.
- If several schemes come straight after a value of `--by-precinct`, the refusal names the first.
- `--send` is refused if a name is blank, if the table has no such column or two, or if a trimmed cell
  holds a tab, CR or newline. It's checked even if no scheme is run by precinct. It may name `size`,
  or one column twice.
- `--only` may name `size`, whose cells are then compared as text too. A value may hold `=`. One
  that's given twice keeps its precincts once. If several values match no precinct, they're all named.

### The table
- The first row is always taken for the headings, even if its first cell ends in `total`. They may be
  in any order or case, and other columns are ignored. A table with two `size` or two `turnout`
  columns is refused, and so is a row that's longer or shorter than the first.
- A second row of headings is refused as one whatever its length, and even after a byte-order mark.
- Sizes, sent cells and the labels of rows are trimmed of ASCII whitespace only.
- A turnout is refused if it's finer than a millionth, or is above 1 with no % sign.
- The table is refused if it has no precincts, or over about nine trillion expected ballots in those
  that are kept. A precinct may have a size of 0, and schemes are asked about it like any other.

### Running the schemes
- A scheme's name is its path as typed. A bare name is a file in the current folder, and isn't looked
  up in PATH.
- The ordinary schemes start first, and then the by-precinct ones, each in the order given.
- If the running schemes have used up the open files or processes, fewer are run at once.
- A scheme whose file is open for writing is tried again each time that another ends, and those
  after it wait. It's excluded as busy once no other is running. The rest still get all the jobs.
- A trimmed cell is sent byte for byte, even if it isn't UTF-8. The size that begins the line is in
  plain digits, however the table wrote it.
- A simulator that's suspended leaves its schemes running. If it's stopped by a signal, they're
  killed and there's no report.
- A district that comes back later in the table isn't new, so next-district.sh gives it the order
  that it had.

### Judging a scheme
- Counts are whole numbers with spaces or tabs between them. Blank lines, CR LF and a missing last
  newline are allowed, and any other text on standard output excludes the scheme, even a form feed
  or a CR in the middle of a line.
- Totals are checked at each size, or for a by-precinct scheme at each precinct, even one with no
  turnout. So errors that cancel out still exclude a scheme.
- A scheme is stopped at the first fault in its output that's seen in time, and that fault is the
  reason, however it ends. What it's seen to print or exit with after its limit doesn't count, so the
  reason is otherwise "it timed out". The log still says how its process really ended.
- A scheme is excluded if a process that it started is still running a second after it exits.
  That second counts toward its time limit.

### The report
- It isn't printed until the whole log has been written.
- Excluded schemes are listed by name.
- A by-precinct scheme's reason names `the precinct on line 4 (size 875)`. There, and in a refusal, a
  precinct's line is the one on which its row begins.
- Amounts all have the fewest decimals that show every one exactly, including those in the detail if
  it's printed. Only the "Of ballots" percentage is rounded, and upward, so 0.00% means no spread at
  all.
- It has its `Only where` line whenever `--only` is given, even if every precinct is kept. Control
  characters and bytes that aren't UTF-8 are compared exactly, but are shown there as U+FFFD.
