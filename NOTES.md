# Notes

## Open questions about the spec
None.

## Rules that must always hold
These hold for ordinary and by-precinct schemes alike.
1. In every scheme that's compared, each candidate's exposures add up to the expected ballots cast,
   and so do each position's.
2. Every precinct in the run counts once, weighted by its own turnout. So a scheme that looks only at
   sizes has the same exposures either way, and the detail adds up exactly to the first-position
   exposures.
3. A scheme that fails, times out or prints a count that breaks the totals is named as excluded,
   and none of its numbers are used.
4. A sound scheme is never excluded or changed by what another scheme prints or how that one ends,
   or by a log that isn't being read. But it does share the machine's time with the others, since the
   limit is elapsed time.
5. The report is the same whatever order the schemes finish in.
6. The spread is the real gap between the best-placed and the worst-placed candidate.
7. No scheme holds up the report past its time limit, or is left running afterward, unless it
   attacks the simulator's own processes. Schemes are trusted not to.
8. Changing only turnouts never changes what any scheme is sent.
9. With `--only`, the amounts and the ranking are the same as for a table that was cut down by hand
   to those precincts.
10. No precinct is left out without the report saying that it covers only part of the table.
11. No row of headings, or row that's labeled as totals, ever counts as a precinct.
12. A scheme that ran past its time limit is never compared.

## Other rules that a user would notice
- Totals are checked at each size, or for a by-precinct scheme at each precinct, even one with no
  turnout. So errors that cancel out still exclude a scheme.
- A by-precinct scheme's reason names `the precinct on line 4 (size 875)`. There, in the detail and
  in a refusal, a precinct's line is the one on which its row begins.
- A scheme is stopped at the first fault in its output, and that fault is the reason that's
  reported.
- Counts are whole numbers with spaces or tabs between them. Blank lines, CR LF and a missing last
  newline are allowed, and any other text on standard output excludes the scheme, even a form feed
  or a CR in the middle of a line.
- A scheme is excluded if a process that it started is still running a second after it exits.
  That second counts toward its time limit.
- A scheme's name is its path as typed, with ` (by precinct)` after it if it's run that way. A bare
  name is a file in the current folder, and isn't looked up in PATH.
- The ordinary schemes start first, and then the by-precinct ones, each in the order given.
- If the running schemes have used up the open files or processes, fewer are run at once.
- A scheme whose file is open for writing is tried again each time that another ends, and those
  after it wait. It's excluded as busy once no other is running. Then the run goes on as before.
- Schemes are ranked by their spread in first position, then by their widest spread, then by name.
  Excluded ones are listed by name.
- Amounts are never rounded, and all have the fewest decimals that show every one exactly, including
  those in the detail if it's printed. Only the "Of ballots" percentage is rounded, and upward, so
  0.00% means no spread at all.
- A turnout is refused if it's finer than a millionth, or is above 1 with no % sign.
- The table is refused if it has no precincts, or over about nine trillion expected ballots in those
  that are kept. A precinct may have a size of 0, and schemes are asked about it like any other.
- Column names may be in any order or case, and other columns are ignored. A table with two `size`
  or two `turnout` columns is refused, and so is a row that's longer or shorter than the first.
- The first row is always taken for the headings, even if its first cell ends in `total`. Any other
  row's label is trimmed of ASCII whitespace only, as a size is.
- A second row of headings is refused as one whatever its length, and even after a byte-order mark.
- `--send` is refused if a name is blank or is `turnout`, if the table has no such column or two, or
  if a trimmed cell holds a tab, CR or newline. That's so even if no scheme is run by precinct. It
  may name `size`, or one column twice.
- A sent cell is trimmed of ASCII whitespace, as a size is, and is otherwise sent byte for byte, even
  if it isn't UTF-8. The size that begins the line is in plain digits, however the table wrote it.
- `--only` may name `size`, whose cells are then compared as text too. A value may hold `=`. One
  that's given twice keeps its precincts once. If several values match no precinct, they're all named.
- The report has its `Only where` line whenever `--only` is given, even if every precinct is kept.
  Control characters and bytes that aren't UTF-8 are compared exactly, but are shown there as U+FFFD.
- A district that comes back later in the table isn't new, so next-district.sh gives it the order
  that it had.
- Candidates' names can't be blank, or differ only in case.
- Any option but `--by-precinct` is refused if it's given twice, even `--detail`.
- If several schemes come straight after a value of `--by-precinct`, the refusal names the first.
- A simulator that's suspended, as by Ctrl-Z, leaves its schemes and their clocks running.
- What a scheme is seen to print or exit with after its limit doesn't count, so its reason is "it
  timed out", unless a fault was seen in time. The log still says how its process really ended.
- The report isn't printed until the whole log has been written.
- If the simulator is stopped by a signal, its schemes are killed and there's no report.
