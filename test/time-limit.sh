#!/bin/sh
# Checks that real schemes get their time limit and no more, whatever they or the simulator do.
. "$(dirname "$0")/helpers.sh"

# Schemes that never end, whether they are silent, deaf to signals, suspended or printing without a
# pause. The sound one that runs beside them is still compared.
trial never-ending
scheme sound "$counts"
scheme hangs "trap '' TERM; $counts; sleep 600 & echo \$! > hung.pid; wait"
scheme endless-line 'tr "\0" " " < /dev/zero'
scheme endless-errors 'exec /usr/bin/env yes >&2'
scheme suspends "$counts; kill -STOP \$\$"
scheme closes-output "$counts; exec >&- 2>&-; sleep 600"
expect_exit 1 "$PROGRAM" $race -t 3s -j 6 \
  hangs endless-line endless-errors suspends closes-output sound
[ "$(grep -c 'it timed out$' out)" = 5 ]
expect_line out '^sound +Ann +Bo +1.0 '
is_gone hung.pid

# Nobody reads the log for a while, as under a pager, and the noisy schemes fill its pipe. The time
# limit is still kept, and a scheme that prints more than a pipe holds still finishes within it.
trial unread-log
scheme noisy "printf '%01000d' 0 >&2; $counts"
scheme roomy "sleep 1; yes '' | head -n 500000; $counts"
scheme overdue "sleep 5; $counts"
"$PROGRAM" $race -t 4s -j 4 roomy overdue $(seq 100 | sed 's/.*/noisy/') 2>&1 > out |
  { sleep 6; cat > err; }
expect_line out '^roomy +Ann +Bo +1.0 '
expect_line out '^overdue +it timed out$'
[ "$(grep -c 'scheme ended' err)" = 102 ]

# The simulator is suspended, as by Ctrl-Z, and a scheme overruns its limit and ends meanwhile. One
# that was seen to end before the pause is still compared, and so is one that starts after it.
trial suspended
scheme sound "$counts"
scheme oversleeps "touch asleep; sleep 4; $counts"
"$PROGRAM" $race -t 3s -j 1 sound oversleeps ./sound > out 2> err &
simulator=$!
eventually test -e asleep
kill -STOP "$simulator"
sleep 6
kill -CONT "$simulator"
code=0
wait "$simulator" || code=$?
[ "$code" = 1 ]
expect_line out '^oversleeps +it timed out$'
[ "$(grep -c '^Exposure under' out)" = 2 ]
