#!/bin/sh
# Writes three task files to time the program on, into the working folder.
set -eu

# Periods are spread evenly on a log scale from 1,000 to 1,000,000, and half of the tasks are due
# early. Each task's share of a core is drawn from a range, and scaled to fill the cores as asked.
tasks() {
  awk -v count="$1" -v cores="$2" -v fill="$3" -v seed="${SEED:-1}" '
  function next_random() { seed = seed * 16807 % 2147483647; return seed / 2147483647 }
  BEGIN {
    for (i = 0; i < count; i++) total += share[i] = 1 + 4 * next_random()
    printf "cores %d\nmigration 20\n", cores
    for (i = 0; i < count; i++) {
      period = int(1000 * 1000 ^ next_random())
      cost = int(period * share[i] * cores * fill / total + 0.5)
      printf "task t%d cost %d period %d", i, cost, period
      if (next_random() < 0.5) printf " deadline %d", period - (period - cost) / 2 * next_random()
      print ""
    }
  }'
}

tasks 30000 128 0.97 > light.tasks
tasks 20000 8192 0.98 > heavy.tasks
tasks 640 256 0.97 > small.tasks
