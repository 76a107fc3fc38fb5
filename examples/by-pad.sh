#!/bin/sh
# Ballots are printed in pads of 100, and the order rotates from each pad to the next.
awk -v n="$1" '{
  pads = int($1 / 100)
  for (candidate = 0; candidate < n; candidate++)
    for (position = 0; position < n; position++) {
      turn = (candidate - position + n) % n
      count = 100 * (int(pads / n) + (turn < pads % n))
      if (turn == pads % n) count += $1 % 100
      printf "%.0f%s", count, position < n - 1 ? " " : "\n"
    }
}'
