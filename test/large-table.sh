#!/bin/sh
# Runs the built program on a million precincts, with 20,000 sizes and 20 candidates. The sizes and
# the counts are both more than a pipe holds.
. "$(dirname "$0")/helpers.sh"

cp "$examples"/*.sh .

# Each size from 1 to 20,000 appears 50 times, in no order, and half of the voters turn out.
awk 'BEGIN {
  print "size,turnout"
  for (i = 0; i < 1000000; i++) print (i * 7919) % 20000 + 1 ",50%"
}' > precincts.csv

# This scheme knows the sizes already, and never reads its input.
printf '#!/bin/sh\nseq 20000 | ./fixed.sh "$1"\n' > unread.sh
chmod +x unread.sh

"$PROGRAM" -p precincts.csv -c "$(seq -s, -f 'C%g' 20)" -t 5m ./*.sh > out

# The ballots are 25 * (1 + ... + 20,000). Rotating by ballot puts C1 first once more than C20 at
# each of the 19,000 sizes that 20 doesn't divide, which is worth 25 * 19,000.
expect_line out '^20 candidates, 1,000,000 precincts, 5,000,250,000 ballots expected$'
expect_line out '^./by-ballot.sh +C1 +C20 +475,000 '
expect_line out '^./fixed.sh +C1 +C2 and 18 others +5,000,250,000 '
expect_line out '^./unread.sh +C1 +C2 and 18 others +5,000,250,000 '
[ "$(grep -Ec '^Total( +5,000,250,000){20}$' out)" = 4 ]
