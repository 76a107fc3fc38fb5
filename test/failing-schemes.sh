#!/bin/sh
# Runs real schemes that fail, and checks that each is excluded for the right reason.
. "$(dirname "$0")/helpers.sh"

# Each way to fail, beside two sound schemes. `yes` is also the name of a program in PATH.
trial each-way
scheme yes "$counts"
scheme brief-helper "$counts; sleep 0.1 &"
scheme crashes "$counts; echo 'out of paper' >&2; exit 3"
scheme killed "$counts; kill -9 \$\$"
scheme miscounts 'printf "2 1\n2 1\n"; sleep 600'
scheme floods 'exec /usr/bin/env yes'
scheme leaves "$counts; sleep 600 & echo \$! > left.pid"
scheme escapes "$counts; setsid sh -c 'echo \$\$ > escaped.pid; exec sleep 600' > /dev/null 2>&1 &"
scheme kills-group "$counts; kill 0"
echo 'not a program' > not-executable
expect_exit 1 "$PROGRAM" $race -t 60s \
  yes brief-helper crashes killed miscounts floods leaves escapes kills-group not-executable missing
expect_line out '^yes +Ann +Bo +1.0 '
expect_line out '^brief-helper +Ann +Bo +1.0 '
expect_line out '^crashes +it exited with code 3$'
expect_line out '^killed +it was killed by signal 9$'
expect_line out '^miscounts +for size 3, the counts for position 1 add up to 4$'
expect_line out '^floods +line 1 of its output'
expect_line out '^leaves +it left a process running'
expect_line out '^escapes +it left a process running'
expect_line out '^kills-group +it was killed by signal 15$'
expect_line out "^not-executable +it couldn't be started"
expect_line out "^missing +it couldn't be started"
expect_line err 'scheme="crashes".*stderr="out of paper"'
[ "$(grep -c '^Exposure under' out)" = 2 ]
is_gone left.pid
is_gone escaped.pid

# Schemes of both kinds fail after printing sound counts, and nothing is left to compare.
trial none-left
scheme killed "$counts; kill -9 \$\$"
scheme leaves-by-precinct 'printf "5 5\n5 5\n2 1\n1 2\n"; sleep 8 &'
expect_exit 1 "$PROGRAM" $race -t 60s missing killed --by-precinct leaves-by-precinct
diff - out << 'END'
2 candidates, 2 precincts, 8 ballots expected

No scheme is left to compare.

Excluded
killed                            it was killed by signal 9
leaves-by-precinct (by precinct)  it left a process running, so its output may be incomplete
missing                           it couldn't be started: no such file or folder
END
