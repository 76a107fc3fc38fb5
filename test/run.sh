#!/bin/sh
# Runs the built program, $PROGRAM, with real child processes. It runs in an empty folder.
set -eu

examples=$(dirname "$0")/../examples

# Runs a command, saves what it prints in the files out and err, and checks its exit code.
expect_exit() {
  expected_code=$1
  shift
  code=0
  "$@" > out 2> err || code=$?
  if [ "$code" != "$expected_code" ]; then
    echo "$*: expected exit code $expected_code, but got $code: $(cat err)"
    exit 1
  fi
}

expect_line() {
  grep -Eq -- "$2" "$1" || { echo "expected '$2' in $1, but got: $(cat "$1")"; exit 1; }
}

# Waits up to ten seconds for a command to succeed.
eventually() {
  for _ in $(seq 100); do
    if "$@"; then return; fi
    sleep 0.1
  done
  echo "never became true: $*"
  exit 1
}

is_gone() { pid=$(cat "$1") && ! kill -0 "$pid" 2> /dev/null; }

scheme() {
  printf '#!/bin/sh\n%s\n' "$2" > "$1"
  chmod +x "$1"
}

# The examples in README.md.
expect_exit 0 "$PROGRAM" -p "$examples/precincts.csv" -c Ann,Bo,Cy -t 60s "$examples"/*.sh
expect_line out '^3 candidates, 5 precincts, 2,367.75 ballots expected$'
expect_line out 'by-ballot.sh +Ann +Cy +3.16 +0.14% +3.16$'
expect_line out 'by-pad.sh +Ann +Cy +201.85 +8.53% +201.85$'
expect_line out 'fixed.sh +Ann +Bo, Cy +2,367.75 +100.00% +2,367.75$'

turns=$examples/by-precinct
expect_exit 0 "$PROGRAM" -p "$examples/precincts.csv" -c Ann,Bo,Cy -t 60s --send district --detail \
  --by-precinct "$turns/next-precinct.sh" --by-precinct "$turns/next-district.sh" \
  --by-precinct "$turns/fewest-voters.sh"
expect_line out 'fewest-voters.sh \(by precinct\) +Ann +Bo +165.10 +6.98% +165.10$'
expect_line out 'next-district.sh \(by precinct\) +Ann +Cy +293.90 +12.42% +293.90$'
expect_line out 'next-precinct.sh \(by precinct\) +Ann +Bo +1,178.50 +49.78% +1,178.50$'
expect_line out '^5 +East +0.00 +687.50 +0.00 +687.50$'

expect_exit 0 "$PROGRAM" -p "$examples/precincts.csv" -c Ann,Bo,Cy -t 60s \
  --only district=North,South --by-precinct "$turns/next-precinct.sh"
expect_line out '^3 candidates, 4 precincts, 1,680.25 ballots expected$'
expect_line out '^Only where district is North or South$'
expect_line out 'next-precinct.sh \(by precinct\) +Ann +Bo +646.20 +38.46% +646.20$'

# Checks the order that an example gives each precinct, as in BCA, for the candidates A, B and C.
expect_orders() {
  orders=$(printf "$2" | "$turns/$1" 3 | awk '
    { for (i = 1; i <= NF; i++) if ($i > 0) name[i] = substr("ABC", (NR - 1) % 3 + 1, 1) }
    NR % 3 == 0 { printf "%s%s%s ", name[1], name[2], name[3] }')
  [ "$orders" = "$3 " ] || { echo "$1: expected $3, but got $orders"; exit 1; }
}

expect_orders next-precinct.sh '5\n5\tx y\n3000000000\n1\n' 'ABC BCA CAB ABC'
expect_orders next-district.sh '5\t1\tx\n5\t1\ty\n5\t01\n5\t\n5\t1\n5\tN E\n5\tN W\n5\t\n' \
  'ABC ABC BCA CAB ABC ABC BCA CAB'
expect_orders fewest-voters.sh '9\n10\t7\n4\n10\n4\n1\n' 'CAB ABC CAB BCA ABC BCA'
expect_exit 1 "$PROGRAM" -p "$examples/precincts.csv" -c Ann,Bo -t 60s \
  --by-precinct "$turns/next-district.sh"
expect_line err 'name the column of districts with --send'

printf 'size,turnout\n10,50%%\n3,1\n' > precincts.csv
race='-p precincts.csv -c Ann,Bo'
counts='printf "2 1\n1 2\n5 5\n5 5\n"'

# Each way to fail, beside two sound schemes. `yes` is also the name of a program in PATH.
scheme yes "$counts"
scheme brief-helper "$counts; sleep 0.1 &"
scheme crashes "$counts; echo 'out of paper' >&2; exit 3"
scheme killed "$counts; kill -9 \$\$"
scheme miscounts 'printf "2 1\n2 1\n"; sleep 600'
scheme floods 'exec /usr/bin/env yes'
scheme leaves "$counts; sleep 600 & echo \$! > left.pid"
scheme escapes "$counts; setsid sh -c 'echo \$\$ > escaped.pid; exec sleep 600' > /dev/null 2>&1 &"
scheme kills-group "$counts; kill 0"
echo 'not a program' > not-executable
expect_exit 1 "$PROGRAM" $race -t 60s \
  yes brief-helper crashes killed miscounts floods leaves escapes kills-group not-executable missing
expect_line out '^yes +Ann +Bo +1.0 '
expect_line out '^brief-helper +Ann +Bo +1.0 '
expect_line out '^crashes +it exited with code 3$'
expect_line out '^killed +it was killed by signal 9$'
expect_line out '^miscounts +for size 3, the counts for position 1 add up to 4$'
expect_line out '^floods +line 1 of its output'
expect_line out '^leaves +it left a process running'
expect_line out '^escapes +it left a process running'
expect_line out '^kills-group +it was killed by signal 15$'
expect_line out "^not-executable +it couldn't be started"
expect_line out "^missing +it couldn't be started"
expect_line err 'scheme="crashes".*stderr="out of paper"'
[ "$(grep -c '^Exposure under' out)" = 2 ]
is_gone left.pid
is_gone escaped.pid

# Schemes of both kinds fail after printing sound counts, and nothing is left to compare.
scheme leaves-by-precinct 'printf "5 5\n5 5\n2 1\n1 2\n"; sleep 8 &'
expect_exit 1 "$PROGRAM" $race -t 60s missing killed --by-precinct leaves-by-precinct
diff - out << 'END'
2 candidates, 2 precincts, 8 ballots expected

No scheme is left to compare.

Excluded
killed                            it was killed by signal 9
leaves-by-precinct (by precinct)  it left a process running, so its output may be incomplete
missing                           it couldn't be started: no such file or folder
END

# Schemes that never end, whether they are silent, deaf to signals, suspended or printing without a
# pause. The sound one that runs beside them is still compared.
scheme hangs "trap '' TERM; $counts; sleep 600 & echo \$! > hung.pid; wait"
scheme endless-line 'tr "\0" " " < /dev/zero'
scheme endless-errors 'exec /usr/bin/env yes >&2'
scheme suspends "$counts; kill -STOP \$\$"
scheme closes-output "$counts; exec >&- 2>&-; sleep 600"
expect_exit 1 "$PROGRAM" $race -t 3s -j 6 \
  hangs endless-line endless-errors suspends closes-output yes
[ "$(grep -c 'it timed out$' out)" = 5 ]
expect_line out '^yes +Ann +Bo +1.0 '
is_gone hung.pid

# Each of these waits for the other, so they only finish if they run at once.
scheme ping "touch pinged; until [ -e ponged ]; do sleep 0.05; done; $counts"
scheme pong "touch ponged; until [ -e pinged ]; do sleep 0.05; done; $counts"
expect_exit 0 "$PROGRAM" $race -t 60s -j 2 ping pong

# More jobs than there are open files for. No sound scheme is blamed for that.
(
  ulimit -n 64
  expect_exit 0 "$PROGRAM" $race -t 60s -j 100 $(seq 100 | sed 's/.*/yes/')
)

# The second scheme's file stays open for writing. It's excluded, and the next two still run at once.
scheme copying "$counts"
scheme lingers "sleep 0.5; $counts"
rm pinged ponged
exec 3>> copying
expect_exit 1 "$PROGRAM" $race -t 10s -j 2 lingers copying ping pong
exec 3>&-
expect_line out "^copying +it couldn't be started: it's busy"
expect_line out '^ping +Ann +Bo +1.0 '
expect_line out '^pong +Ann +Bo +1.0 '

# Nobody reads the log for a while, as under a pager, and the noisy schemes fill its pipe. The time
# limit is still kept, and a scheme that prints more than a pipe holds still finishes within it.
scheme noisy "printf '%01000d' 0 >&2; $counts"
scheme roomy "sleep 1; yes '' | head -n 500000; $counts"
scheme overdue "sleep 5; $counts"
"$PROGRAM" $race -t 4s -j 4 roomy overdue $(seq 100 | sed 's/.*/noisy/') 2>&1 > out |
  { sleep 6; cat > err; }
expect_line out '^roomy +Ann +Bo +1.0 '
expect_line out '^overdue +it timed out$'
[ "$(grep -c 'scheme ended' err)" = 102 ]

# The simulator is suspended, as by Ctrl-Z, and a scheme overruns its limit and ends meanwhile. One
# that was seen to end before the pause is still compared, and so is one that starts after it.
scheme oversleeps "touch asleep; sleep 4; $counts"
"$PROGRAM" $race -t 3s -j 1 yes oversleeps ./yes > out 2> err &
simulator=$!
eventually test -e asleep
kill -STOP "$simulator"
sleep 6
kill -CONT "$simulator"
code=0
wait "$simulator" || code=$?
[ "$code" = 1 ]
expect_line out '^oversleeps +it timed out$'
[ "$(grep -c '^Exposure under' out)" = 2 ]

# Cells reach a scheme byte for byte, so two names that aren't UTF-8 stay different.
printf 'size,turnout,ward\n3,1,\304\n10,1,\326\n' > latin.csv
scheme saves-input "cat > input; $counts"
expect_exit 0 "$PROGRAM" -p latin.csv -c Ann,Bo -t 60s --send ward --by-precinct saves-input
printf '3\t\304\n10\t\326\n' | cmp - input

# --only tells those two names apart as well.
scheme saves-one 'cat > input; printf "5 5\n5 5\n"'
expect_exit 0 "$PROGRAM" -p latin.csv -c Ann,Bo -t 60s --only "$(printf 'ward=\326')" saves-one
echo 10 | cmp - input

# Stopping the simulator stops its schemes, and prints no partial report.
rm hung.pid
"$PROGRAM" $race -t 60s yes hangs > out 2> err &
simulator=$!
eventually test -s hung.pid
kill "$simulator"
wait "$simulator" 2> /dev/null || true
eventually is_gone hung.pid
[ ! -s out ]
