#!/bin/sh
# Checks that stopping the simulator stops its schemes, and prints no partial report.
. "$(dirname "$0")/helpers.sh"

trial stopped
scheme sound "$counts"
scheme hangs "trap '' TERM; $counts; sleep 600 & echo \$! > hung.pid; wait"
"$PROGRAM" $race -t 60s sound hangs > out 2> err &
simulator=$!
eventually test -s hung.pid
kill "$simulator"
wait "$simulator" 2> /dev/null || true
eventually is_gone hung.pid
[ ! -s out ]
