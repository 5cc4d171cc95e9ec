#!/bin/sh
# Tests the output and exit codes of the built program, $PROGRAM. It runs in an empty folder.
set -eu
. "$(dirname "$0")/helpers.sh"

printf 'cores 2\ntask a cost 7 period 10\ntask b cost 7 period 10\n' > tasks
expect_exit 0 "$PROGRAM" tasks
expect_text out '2 tasks with a load of 140.0% on 2 cores'

printf 'task c cost 6 period 10 migration 1\n' >> tasks
expect_exit 1 "$PROGRAM" < tasks
expect_text err "there's no room for c"

printf 'task d cost 1 period 10\n' >> tasks
expect_exit 1 "$PROGRAM" < tasks
expect_text err 'the tasks need more time than the cores have'

# The input never ends.
yes | expect_exit 2 timeout 20 "$PROGRAM"
expect_text err 'line 1: expected `cores N`'

expect_exit 2 "$PROGRAM" missing
expect_text err 'no such file or folder'

expect_exit 0 "$PROGRAM" --help
expect_text out usage
