#!/bin/sh
# Each district has one order, which begins at the next name. The district is the first column in
# --send, and keeps its order if it comes back later in the table.
awk -F '\t' -v n="$1" '{
  if (NF < 2) { print "name the column of districts with --send" > "/dev/stderr"; exit 1 }
  if (!($2 in leaders)) leaders[$2] = districts++ % n
  leader = leaders[$2]
  for (candidate = 0; candidate < n; candidate++)
    for (position = 0; position < n; position++)
      printf "%s%s", (leader + position) % n == candidate ? $1 : 0, position < n - 1 ? " " : "\n"
}'
