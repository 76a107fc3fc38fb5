# What the scripts share. Each of them starts in an empty folder, with the built program in $PROGRAM.
# This file has no #! line, so that it isn't run as one of them.
set -eu

examples=$(cd "$(dirname "$0")/../examples" && pwd)
top=$PWD

# A race on the table that `trial` writes, and a command that prints sound counts for it.
race='-p precincts.csv -c Ann,Bo'
counts='printf "2 1\n1 2\n5 5\n5 5\n"'

# trial NAME
# Moves to a new folder that holds only the table, so that no trial can lean on an earlier one.
trial() {
  mkdir "$top/$1"
  cd "$top/$1"
  printf 'size,turnout\n10,50%%\n3,1\n' > precincts.csv
}

# scheme NAME COMMANDS
scheme() {
  printf '#!/bin/sh\n%s\n' "$2" > "$1"
  chmod +x "$1"
}

# expect_exit CODE COMMAND...
# Runs a command, saves what it prints in the files out and err, and checks its exit code.
expect_exit() {
  expected_code=$1
  shift
  code=0
  "$@" > out 2> err || code=$?
  if [ "$code" != "$expected_code" ]; then
    echo "$*: expected exit code $expected_code, but got $code: $(cat err)"
    exit 1
  fi
}

# expect_line FILE PATTERN
expect_line() {
  grep -Eq -- "$2" "$1" || { echo "expected '$2' in $1, but got: $(head -n 40 "$1")"; exit 1; }
}

# eventually COMMAND...
# Waits up to ten seconds for a command to succeed.
eventually() {
  for _ in $(seq 100); do
    if "$@"; then return; fi
    sleep 0.1
  done
  echo "never became true: $*"
  exit 1
}

# is_gone FILE
# Succeeds if the process whose id is in the file has ended.
is_gone() { pid=$(cat "$1") && ! kill -0 "$pid" 2> /dev/null; }
