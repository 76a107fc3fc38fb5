#!/bin/sh
# No rotation: every ballot lists the candidates in the same order.
awk -v n="$1" '{
  for (candidate = 0; candidate < n; candidate++)
    for (position = 0; position < n; position++)
      printf "%.0f%s", candidate == position ? $1 : 0, position < n - 1 ? " " : "\n"
}'
