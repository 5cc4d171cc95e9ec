#!/bin/sh
# Plans sets whose demand tests are long, and which take plain scans up to a few minutes each. The
# sums are of the plans and the refusals that those scans give. The time limit needs the optimized
# build, which `stet test --thorough --scripts` makes.
set -eu
. "$(dirname "$0")/helpers.sh"

expect_answer() {
  expected=$1
  shift
  code=0
  timeout 40 "$PROGRAM" tasks "$@" > out 2>&1 || code=$?
  [ $code != 124 ] || fail "it took too long, with ${*:-no options}"
  sum=$(cksum < out)
  [ "$sum" = "$expected" ] ||
    fail "expected the sum $expected with ${*:-no options}, but got $sum: $(head -1 out)"
}

# Writes COUNT tasks that leave many of 32 cores idle, with UNIT ticks to a microsecond.
roomy_tasks() {
  set_name="roomy_tasks $*"
  awk -v seed="$1" -v count="$2" -v unit="$3" '
  function next_random() { seed = seed * 16807 % 2147483647; return seed / 2147483647 }
  BEGIN {
    print "cores 32"
    for (i = 0; i < count; i++) {
      period = 1000 * unit * int(10 * 6000 ^ next_random())
      cost = unit * int(5000 ^ next_random())
      printf "task t%d cost %.0f period %.0f deadline %.0f\n", i, cost, period, period * 9 / 10
    }
  }' > tasks
}

roomy_tasks 2 2000 1000
expect_answer '631604135 262032'
roomy_tasks 1 3000 1000
expect_answer '1608441943 392535'

# In picoseconds and femtoseconds, many of the tests would have to look beyond the longest horizon.
roomy_tasks 2 2000 1000000
expect_answer '2172183976 280286'
roomy_tasks 2 2000 1000000000
expect_answer '1735924259 298560'

# Writes COUNT tasks that are due a little early, and take FILL of the time of CORES cores.
full_tasks() {
  set_name="full_tasks $*"
  awk -v seed="$1" -v count="$2" -v cores="$3" -v fill="$4" '
  function next_random() { seed = seed * 16807 % 2147483647; return seed / 2147483647 }
  BEGIN {
    print "cores " cores
    for (i = 0; i < count; i++) total += share[i] = 1 + next_random()
    for (i = 0; i < count; i++) {
      period = int(1e7 + 99e7 * next_random() ^ 3)
      cost = int(period * share[i] * cores * fill / total)
      deadline = period - (period - cost) * next_random() / 4
      printf "task t%d cost %d period %d deadline %d\n", i, cost, period, deadline
    }
  }' > tasks
}

full_tasks 1 480 8 0.99998
expect_answer '228419268 73283' --pieces 16
expect_answer '2185836925 93' --pieces 6
full_tasks 1 2000 32 0.9999
expect_answer '2621488589 306776' --pieces 16
full_tasks 3 960 16 0.99998
expect_answer '2794546039 114' --pieces 16

for drawn in '3 43816361 72773' '9 3044983469 74024' '11 2026233928 72563' '13 2392778773 112'; do
  full_tasks "${drawn%% *}" 480 8 0.99998
  expect_answer "${drawn#* }" --pieces 16
done
