#!/bin/sh
# On each ballot, the name that was first on the one before moves to the end.
awk -v n="$1" '{
  for (candidate = 0; candidate < n; candidate++)
    for (position = 0; position < n; position++) {
      turn = (candidate - position + n) % n
      printf "%.0f%s", int($1 / n) + (turn < $1 % n), position < n - 1 ? " " : "\n"
    }
}'
