# Notes

## Open questions about the spec
- **Who names the candidates?** The spec's list of inputs leaves them out, but schemes can only be
  compared on the same race. So the analyst names them, and each scheme is told how many there are.
- **Who is "best-placed"?** The spec says that appearing first wins votes, and gives no weights for
  the other positions. So it's the candidate with the most exposure in first position. The report
  also gives the spread at every other position.
- **May two precincts of one size get different counts?** The spec makes the counts depend on the
  size alone, so a scheme is asked about each size once. A scheme that rotates from one precinct to
  the next, rather than within each, can't be expressed.
- **Is a turnout a share or a number of ballots?** It's taken as a share of the precinct's size.

## Rules that must always hold
1. In every scheme that's compared, each candidate's exposures add up to the expected ballots cast,
   and so do each position's.
2. Every precinct counts once, weighted by its own turnout.
3. A scheme that fails, times out or prints a count that breaks the totals is named as excluded,
   and none of its numbers are used.
4. A sound scheme is never excluded or changed by what another scheme prints or how that one ends.
5. The report is the same whatever order the schemes finish in.
6. The spread is the real gap between the best-placed and the worst-placed candidate.
7. No scheme holds up the report past its time limit, or is left running afterward.
