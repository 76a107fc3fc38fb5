# Rotation Fairness Simulator

Compares ways of rotating candidates' names across ballots. It runs each scheme in a process of its
own, weights the scheme's counts by each precinct's expected turnout, and reports every candidate's
exposure at every position, with the spread between the best-placed and the worst-placed.

## Running it

    stet build
    tmp/main --precincts examples/precincts.csv --candidates Ann,Bo,Cy --time-limit 10s examples/*.sh

The report begins like this, and goes on to a table of exposures for each scheme:

    3 candidates, 5 precincts, 2,367.75 ballots expected

    Spread in first position, fairest scheme first
    Scheme                 Best-placed  Worst-placed    Spread  Of ballots  Widest at any position
    examples/by-ballot.sh  Ann          Cy                3.16       0.14%                    3.16
    examples/by-pad.sh     Ann          Cy              201.85       8.53%                  201.85
    examples/fixed.sh      Ann          Bo, Cy        2,367.75     100.00%                2,367.75

- **The precincts** are a CSV table with the columns `size` and `turnout`. A turnout is a share, as
  in `0.625`, or a percentage, as in `62.5%`.
- **An exposure** is in ballots: the sum, over the precincts, of the scheme's count times the turnout.
- **The time limit** is elapsed time, for each scheme from its own start. One scheme runs for each
  core, unless you set `--jobs`. Schemes that run at once share the processors, and the one thread
  that checks their output, so if a scheme is near its limit, use `--jobs 1`.
- **Excluded schemes** are named in the report, with the reason. Each scheme's exit, the end of its
  standard error and any total that failed are logged to standard error.
- **The exit code** is 0 if every scheme was compared, 1 if any was excluded, 2 if the options or
  the table can't be used, and 3 if the report couldn't be written.

## Writing a scheme

A scheme is an executable file, and runs with your rights. Its one argument is the number of
candidates, and its standard input has each precinct size on a line, once, from the smallest up.

For each size in turn, it prints a line for each candidate, in the order of `--candidates`. The line
says how many of that precinct's ballots put the candidate first, second and so on. Each line and
each column has to add up to the size. Then it exits with 0.

    $ echo 10 | examples/by-ballot.sh 3
    4 3 3
    3 4 3
    3 3 4

## What's proved

**The precincts,** from the rows that were read out of the table:
- Every precinct's turnout is counted once, under its own size.
- What a scheme is sent has each of the table's sizes once, from the smallest up, and no others.

**A scheme's verdict,** from the bytes that it printed and the way that its process ended:
- It's merged exactly when it exited with 0, left nothing running, and printed just what "Writing a
  scheme" asks for, with every line and column adding up. So a sound scheme is never excluded for
  its output. An excluded one has no numbers to report. src/soundness.stet and
  src/output_format.stet define sound output.
- Each exposure in a merged scheme is the sum, over the sizes, of the count that it printed for that
  candidate and position, times the turnouts at that size.
- Each candidate's exposures add up to the expected ballots, and so do each position's.
- A scheme is only stopped before its time limit if nothing that it might still print could make it
  sound. The fault that stopped it is then the reason, however it ends.
- Judging a scheme can't crash the simulator, whatever it prints, short of 2^63 lines.

**Order and timing:**
- Recording one scheme's output or exit changes nothing for another, and recording two schemes' in
  either order gives the same results.
- It makes no difference where the pipe splits a scheme's output, even to the reason for a fault.
- Each piece of output and each exit that the process library reports is recorded under that
  scheme's number, and nothing else is. That it's recorded just once is only tested.
- The process library is given the whole time limit for each process, and is only told to stop one
  sooner for a fault in its output.
- The loop that watches the schemes never prints, writes to the log or reads a file, and calls on
  the process library to attend to them between any two starts.

**The ranking,** up to the point where it's turned into text:
- A spread is the real gap between the candidates with the most and the least exposure, and those
  candidates are found with all their ties, each once.
- Every scheme is listed once, with its own outcome and spreads. Compared ones are in order of their
  spread in first position, then their widest spread, then their name. Excluded ones are by name.
- Schemes with different names get the same ranking in whatever order their results are given.

## What's only tested

- Reading the command line and the table.
- Running the processes: that each scheme's program is started and sent its input, that its outcome
  is paired with its name, waiting for a turn, enforcing the time limit, the log, and leaving
  nothing running. The scripts in test/ try real processes, a log that isn't being read, and a
  million precincts.
- That an excluded scheme's reason describes what went wrong, and its wording. Only the check that
  finds a broken total is proved to name a line or column that's wrong, with its real sum.
- Printing the report, including its amounts and percentages, and the exit code. Whole reports are
  compared with a model that lays out every ballot, and with each other in different finishing
  orders and with the output split in different places.

## What's checked as it runs

- A scheme has ended before its outcome is read, the log's queue has room for its exit, and an
  amount is never rounded as it's printed. If any of these were false, the simulator would panic and
  print no report.
