#!/bin/sh
# Tests the output and exit codes of the built program, $PROGRAM. It runs in an empty folder.
set -eu

# Runs a command, saves what it prints in the files out and err, and checks its exit code.
expect_exit() {
  expected_code=$1
  shift
  code=0
  "$@" > out 2> err || code=$?
  if [ "$code" != "$expected_code" ]; then
    echo "$*: expected exit code $expected_code, but got $code: $(cat err)"
    exit 1
  fi
}

expect_text() {
  grep -qF -- "$2" "$1" || { echo "expected '$2' in $1, but got: $(cat "$1")"; exit 1; }
}

printf 'cores 2\ntask a cost 7 period 10\ntask b cost 7 period 10\n' > tasks
expect_exit 0 "$PROGRAM" tasks
expect_text out '2 tasks with a load of 140.0% on 2 cores'

printf 'task c cost 6 period 10 migration 1\n' >> tasks
expect_exit 1 "$PROGRAM" < tasks
expect_text err "there's no room for c"

printf 'task d cost 1 period 10\n' >> tasks
expect_exit 1 "$PROGRAM" < tasks
expect_text err 'the tasks need more time than the cores have'

# The input never ends.
yes | expect_exit 2 timeout 20 "$PROGRAM"
expect_text err 'line 1: expected `cores N`'

expect_exit 2 "$PROGRAM" missing
expect_text err 'no such file or folder'

expect_exit 0 "$PROGRAM" --help
expect_text out usage
