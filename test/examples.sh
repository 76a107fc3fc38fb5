#!/bin/sh
# Runs the example schemes, and the commands that README.md shows.
. "$(dirname "$0")/helpers.sh"

expect_exit 0 "$PROGRAM" -p "$examples/precincts.csv" -c Ann,Bo,Cy -t 60s "$examples"/*.sh
expect_line out '^3 candidates, 5 precincts, 2,367.75 ballots expected$'
expect_line out 'by-ballot.sh +Ann +Cy +3.16 +0.14% +3.16$'
expect_line out 'by-pad.sh +Ann +Cy +201.85 +8.53% +201.85$'
expect_line out 'fixed.sh +Ann +Bo, Cy +2,367.75 +100.00% +2,367.75$'

turns=$examples/by-precinct
expect_exit 0 "$PROGRAM" -p "$examples/precincts.csv" -c Ann,Bo,Cy -t 60s --send district --detail \
  --by-precinct "$turns/next-precinct.sh" --by-precinct "$turns/next-district.sh" \
  --by-precinct "$turns/fewest-voters.sh"
expect_line out 'fewest-voters.sh \(by precinct\) +Ann +Bo +165.10 +6.98% +165.10$'
expect_line out 'next-district.sh \(by precinct\) +Ann +Cy +293.90 +12.42% +293.90$'
expect_line out 'next-precinct.sh \(by precinct\) +Ann +Bo +1,178.50 +49.78% +1,178.50$'
expect_line out '^5 +East +0.00 +687.50 +0.00 +687.50$'

expect_exit 0 "$PROGRAM" -p "$examples/precincts.csv" -c Ann,Bo,Cy -t 60s \
  --only district=North,South --by-precinct "$turns/next-precinct.sh"
expect_line out '^3 candidates, 4 precincts, 1,680.25 ballots expected$'
expect_line out '^Only where district is North or South$'
expect_line out 'next-precinct.sh \(by precinct\) +Ann +Bo +646.20 +38.46% +646.20$'

# Checks the order that an example gives each precinct, as in BCA, for the candidates A, B and C.
expect_orders() {
  orders=$(printf "$2" | "$turns/$1" 3 | awk '
    { for (i = 1; i <= NF; i++) if ($i > 0) name[i] = substr("ABC", (NR - 1) % 3 + 1, 1) }
    NR % 3 == 0 { printf "%s%s%s ", name[1], name[2], name[3] }')
  [ "$orders" = "$3 " ] || { echo "$1: expected $3, but got $orders"; exit 1; }
}

expect_orders next-precinct.sh '5\n5\tx y\n3000000000\n1\n' 'ABC BCA CAB ABC'
expect_orders next-district.sh '5\t1\tx\n5\t1\ty\n5\t01\n5\t\n5\t1\n5\tN E\n5\tN W\n5\t\n' \
  'ABC ABC BCA CAB ABC ABC BCA CAB'
expect_orders fewest-voters.sh '9\n10\t7\n4\n10\n4\n1\n' 'CAB ABC CAB BCA ABC BCA'
expect_exit 1 "$PROGRAM" -p "$examples/precincts.csv" -c Ann,Bo -t 60s \
  --by-precinct "$turns/next-district.sh"
expect_line err 'name the column of districts with --send'
