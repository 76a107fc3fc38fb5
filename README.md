# Rotation Fairness Simulator

Compares ways of rotating candidates' names across ballots. It runs each scheme in a process of its
own, weights the scheme's counts by each precinct's expected turnout, and reports every candidate's
exposure at every position, with the spread between the best-placed and the worst-placed.

## Running it

    stet build
    tmp/main --precincts examples/precincts.csv --candidates Ann,Bo,Cy --time-limit 10s examples/*.sh

The report begins like this, and goes on to a table of exposures for each scheme:

    3 candidates, 5 precincts, 2,367.75 ballots expected

    Spread in first position, fairest scheme first
    Scheme                 Best-placed  Worst-placed    Spread  Of ballots  Widest at any position
    examples/by-ballot.sh  Ann          Cy                3.16       0.14%                    3.16
    examples/by-pad.sh     Ann          Cy              201.85       8.53%                  201.85
    examples/fixed.sh      Ann          Bo, Cy        2,367.75     100.00%                2,367.75

- **The precincts** are a CSV table with the columns `size` and `turnout`. A turnout is a share, as
  in `0.625`, or a percentage, as in `62.5%`.
- **An exposure** is in ballots: the sum, over the precincts, of the scheme's count times the turnout.
- **The time limit** is elapsed time, for each scheme from its own start. One scheme runs for each
  core, unless you set `--jobs`.
- **Excluded schemes** are named in the report, with the reason. Each scheme's exit, the end of its
  standard error and any total that failed are logged to standard error.
- **The exit code** is 0 if every scheme was compared, 1 if any was excluded, 2 if the options or
  the table can't be used, and 3 if the report couldn't be written.

## Writing a scheme

A scheme is an executable file, and runs with your rights. Its one argument is the number of
candidates, and its standard input has each precinct size on a line, once, from the smallest up.

For each size in turn, it prints a line for each candidate, in the order of `--candidates`. The line
says how many of that precinct's ballots put the candidate first, second and so on. Each line and
each column has to add up to the size. Then it exits with 0.

    $ echo 10 | examples/by-ballot.sh 3
    4 3 3
    3 4 3
    3 3 4

## What's proved

- A scheme is merged exactly when its process exited with 0 and left nothing running, no fault was
  found in its output, and its counts for every size were accepted. An excluded one has no numbers
  to report.
- Counts are accepted exactly when each candidate's and each position's add up to the size.
- In a merged scheme, each candidate's exposures add up to the expected ballots, and so do each
  position's.
- Every precinct's turnout is counted once, under its own size, and merging a size adds exactly its
  counts times those turnouts.
- Recording one scheme's output or exit changes nothing for another, and recording two schemes' in
  either order gives the same results.
- A spread is the real gap between the candidates with the most and the least exposure, and those
  candidates are found with all their ties.

## What's only tested

- Reading the table, reading the schemes' output and passing it to the checks above, and ranking and
  printing the results. Whole reports are compared with a model that lays out every ballot, and with
  each other in different finishing orders.
- Running the processes: passing on each one's output and exit, the time limit, the log, and leaving
  nothing running. The scripts in test/ try real ones, and a million precincts.
