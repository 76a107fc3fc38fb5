#!/bin/sh
# Runs the built program on 10,000 of the 20,000 districts in a table of a million precincts, and
# compares its report with that for a table that holds just those.
. "$(dirname "$0")/helpers.sh"

cp "$examples"/by-ballot.sh "$examples"/by-precinct/next-district.sh .

# The odd districts have no forecast.
awk 'BEGIN {
  print "district,size,turnout"
  for (i = 0; i < 1000000; i++) {
    district = (i * 7919) % 20000
    print "D" district "," i % 997 "," (district % 2 ? "n/a" : i % 101 "%")
  }
}' > county.csv
grep -v 'n/a$' county.csv > cut.csv

options='-c Ann,Bo,Cy -t 5m --send district by-ballot.sh --by-precinct next-district.sh'
"$PROGRAM" -p county.csv --only "district=$(seq -s, -f 'D%g' 0 2 19998)" $options > selected
"$PROGRAM" -p cut.csv $options > by-hand

grep -q '^3 candidates, 500,000 precincts, ' selected
[ "$(sed -n 2p selected)" = "Only where district is $(seq -s ' or ' -f 'D%g' 0 2 19998)" ]
sed 2d selected | cmp - by-hand
