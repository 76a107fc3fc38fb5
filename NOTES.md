# Notes

## Open questions about the spec
- **Who names the candidates?** The spec's list of inputs leaves them out, but schemes can only be
  compared on the same race. So the analyst names them, and each scheme is told how many there are.
- **Who is "best-placed"?** The spec says that appearing first wins votes, and gives no weights for
  the other positions. So it's the candidate with the most exposure in first position. The report
  also gives the spread at every other position.
- **May two precincts of one size get different counts?** The spec makes the counts depend on the
  size alone, so a scheme is asked about each size once. A scheme that rotates from one precinct to
  the next, rather than within each, can't be expressed.
- **Is a turnout a share or a number of ballots?** It's taken as a share of the precinct's size.
- **Is the time limit elapsed time or a scheme's own work?** It's elapsed time, so busy schemes can
  push a sound one past it. One thread checks all the output, at about 100 MB a second: a scheme
  that prints 31 MB takes 0.35 s alone, and misses a limit of 0.7 s beside three that print without
  a pause. `--jobs 1` avoids that. The alternative is a limit on each scheme's processor time, with
  a looser one on elapsed time for schemes that hang.
- **What if the simulator is suspended, as by Ctrl-Z?** Its schemes and their clocks keep running.
  So one that overran and ended meanwhile is compared, and one that was waiting to be read may time
  out. The alternative is to give no report for such a run.
- **Must it hold against a hostile scheme?** It's taken not to, since a scheme runs with the
  analyst's rights. One that kills its parent process is excluded, but what it started is left
  running. The alternative is a sandbox for each scheme.

## Rules that must always hold
1. In every scheme that's compared, each candidate's exposures add up to the expected ballots cast,
   and so do each position's.
2. Every precinct counts once, weighted by its own turnout.
3. A scheme that fails, times out or prints a count that breaks the totals is named as excluded,
   and none of its numbers are used.
4. A sound scheme is never excluded or changed by what another scheme prints or how that one ends,
   or by a log that isn't being read. But it does share the machine's time with the others (see
   above).
5. The report is the same whatever order the schemes finish in.
6. The spread is the real gap between the best-placed and the worst-placed candidate.
7. No scheme holds up the report past its time limit, or is left running afterward, unless it
   attacks the simulator's own processes (see above).

## Other rules that a user would notice
- Totals are checked at each size, even one with no turnout, so errors that cancel out still exclude
  a scheme.
- A scheme is stopped at the first fault in its output, and that fault is the reason that's
  reported.
- Counts are whole numbers with spaces or tabs between them. Blank lines, CR LF and a missing last
  newline are allowed, and any other text on standard output excludes the scheme, even a form feed
  or a CR in the middle of a line.
- A scheme is excluded if a process that it started is still running a second after it exits.
  That second counts toward its time limit.
- A scheme's name is its path as typed. A bare name is a file in the current folder, and isn't looked
  up in PATH.
- If the running schemes have used up the open files or processes, fewer are run at once.
- Schemes are ranked by their spread in first position, then by their widest spread, then by name.
  Excluded ones are listed by name.
- Amounts are never rounded, and all have the fewest decimals that show every one exactly. Only the
  "Of ballots" percentage is rounded, and upward, so 0.00% means no spread at all.
- A turnout is refused if it's finer than a millionth, or is above 1 with no % sign.
- The table is refused if it has no precincts, or over about nine trillion expected ballots. A
  precinct may have a size of 0, and schemes are asked about it like any other.
- Column names may be in any order or case, and other columns are ignored. A table with two `size`
  or two `turnout` columns is refused, and so is a row that's longer or shorter than the first.
- Candidates' names can't be blank, contain a comma or differ only in case.
- An option that's given twice is refused.
- The report isn't printed until the whole log has been written.
- If the simulator is stopped by a signal, its schemes are killed and there's no report.
