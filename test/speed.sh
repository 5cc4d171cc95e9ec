#!/bin/sh
# Plans sets whose demand tests are long. With plain scans, each of these takes minutes. The sums
# are of the plans that those scans give.
set -eu

expect_plan() {
  expected=$1
  shift
  timeout 60 "$PROGRAM" tasks "$@" > out || { echo "no plan in a minute: $expected"; exit 1; }
  [ "$(cksum < out)" = "$expected" ] || { echo "not the plan $expected: $(head -1 out)"; exit 1; }
}

# Writes COUNT tasks that leave many of 32 cores idle, with UNIT ticks to a microsecond.
roomy_tasks() {
  awk -v seed="$1" -v count="$2" -v unit="$3" '
  function next_random() { seed = seed * 16807 % 2147483647; return seed / 2147483647 }
  BEGIN {
    print "cores 32"
    for (i = 0; i < count; i++) {
      period = 1000 * unit * int(10 * 6000 ^ next_random())
      cost = unit * int(5000 ^ next_random())
      printf "task t%d cost %.0f period %.0f deadline %.0f\n", i, cost, period, period * 9 / 10
    }
  }' > tasks
}

roomy_tasks 2 2000 1000
expect_plan '631604135 262032'
roomy_tasks 1 3000 1000
expect_plan '1608441943 392535'

# In picoseconds and femtoseconds, many of the tests would have to look beyond the longest horizon.
roomy_tasks 2 2000 1000000
expect_plan '2172183976 280286'
roomy_tasks 2 2000 1000000000
expect_plan '1735924259 298560'

# Writes COUNT tasks that are due a little early, and take FILL of the time of CORES cores.
full_tasks() {
  awk -v seed="$1" -v count="$2" -v cores="$3" -v fill="$4" '
  function next_random() { seed = seed * 16807 % 2147483647; return seed / 2147483647 }
  BEGIN {
    print "cores " cores
    for (i = 0; i < count; i++) total += share[i] = 1 + next_random()
    for (i = 0; i < count; i++) {
      period = int(1e7 + 99e7 * next_random() ^ 3)
      cost = int(period * share[i] * cores * fill / total)
      deadline = period - (period - cost) * next_random() / 4
      printf "task t%d cost %d period %d deadline %d\n", i, cost, period, deadline
    }
  }' > tasks
}

full_tasks 1 480 8 0.99998
expect_plan '228419268 73283' --pieces 16
