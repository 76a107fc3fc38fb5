#!/bin/sh
# From the largest precinct down, each has one order, which begins at the name that leads for the
# fewest voters so far. Ties go to the earlier name and row. The second sort undoes the first.
awk '{ print NR, $1 }' | sort -k 2,2nr -k 1,1n | awk -v n="$1" '{
  leader = 0
  for (candidate = 1; candidate < n; candidate++)
    if (voters[candidate] < voters[leader]) leader = candidate
  voters[leader] += $2
  print $1, $2, leader
}' | sort -k 1,1n | awk -v n="$1" '{
  for (candidate = 0; candidate < n; candidate++)
    for (position = 0; position < n; position++)
      printf "%s%s", ($3 + position) % n == candidate ? $2 : 0, position < n - 1 ? " " : "\n"
}'
