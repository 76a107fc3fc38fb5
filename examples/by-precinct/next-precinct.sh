#!/bin/sh
# Each precinct has one order, which begins at the next name.
awk -F '\t' -v n="$1" '{
  leader = (NR - 1) % n
  for (candidate = 0; candidate < n; candidate++)
    for (position = 0; position < n; position++)
      printf "%s%s", (leader + position) % n == candidate ? $1 : 0, position < n - 1 ? " " : "\n"
}'
