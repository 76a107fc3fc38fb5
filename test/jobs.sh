#!/bin/sh
# Checks how many real schemes run at once.
. "$(dirname "$0")/helpers.sh"

# Each of these waits for the other, so they only finish if they run at once.
ping_and_pong() {
  scheme ping "touch pinged; until [ -e ponged ]; do sleep 0.05; done; $counts"
  scheme pong "touch ponged; until [ -e pinged ]; do sleep 0.05; done; $counts"
}

# Two jobs run two schemes at once.
trial two-at-once
ping_and_pong
expect_exit 0 "$PROGRAM" $race -t 60s -j 2 ping pong

# More jobs than there are open files for. No sound scheme is blamed for that.
trial few-files
scheme sound "$counts"
(
  ulimit -n 64
  expect_exit 0 "$PROGRAM" $race -t 60s -j 100 $(seq 100 | sed 's/.*/sound/')
)

# The second scheme's file stays open for writing. It's excluded, and the next two still run at once.
trial busy-file
scheme copying "$counts"
scheme lingers "sleep 0.5; $counts"
ping_and_pong
exec 3>> copying
expect_exit 1 "$PROGRAM" $race -t 10s -j 2 lingers copying ping pong
exec 3>&-
expect_line out "^copying +it couldn't be started: it's busy"
expect_line out '^ping +Ann +Bo +1.0 '
expect_line out '^pong +Ann +Bo +1.0 '
