#!/bin/sh
# Runs the built program on 180,000 precincts, each of which is sent to the schemes and has a row in
# the detail. One example reads all its input before it answers, and the others answer as they read.
. "$(dirname "$0")/helpers.sh"

cp "$examples"/by-ballot.sh "$examples"/by-precinct/*.sh .

# The sizes 100, 200 and 301 take turns, half of the voters turn out, and a district has 3 precincts.
awk 'BEGIN {
  print "precinct,district,size,turnout"
  split("100 200 301", sizes)
  for (i = 0; i < 180000; i++) print "Precinct " i ",D" int(i / 3) "," sizes[i % 3 + 1] ",50%"
}' > precincts.csv

"$PROGRAM" -p precincts.csv -c Ann,Bo,Cy -t 5m --send district,precinct --detail by-ballot.sh \
  --by-precinct next-precinct.sh --by-precinct next-district.sh --by-precinct fewest-voters.sh \
  --by-precinct by-ballot.sh > out

# Rotating by precinct gives Ann all the smallest ones and Cy all the largest, 60,000 of each.
expect_line out '^3 candidates, 180,000 precincts, 18,030,000.0 ballots expected$'
expect_line out '^next-precinct.sh \(by precinct\) +Cy +Ann +6,030,000.0 '
expect_line out '^next-district.sh \(by precinct\) +all tied +all tied +0.0 '
expect_line out '^fewest-voters.sh \(by precinct\) +all tied +all tied +0.0 '
expect_line out '^by-ballot.sh +Ann +Cy +90,000.0 '
expect_line out '^by-ballot.sh \(by precinct\) +Ann +Cy +90,000.0 '
expect_line out '^180001 +D59999 +Precinct 179999 +50.5 +50.0 +50.0 +150.5$'
expect_line out '^Total +3,000,000.0 +6,000,000.0 +9,030,000.0 +18,030,000.0$'
[ "$(grep -c '^[0-9]* *D[0-9]* *Precinct ' out)" = 900000 ]
