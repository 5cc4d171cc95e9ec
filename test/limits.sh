#!/bin/sh
# Runs the built program, with its real vector code, on both sides of the limits of its fast paths.
set -eu
. "$(dirname "$0")/helpers.sh"

# Writes COUNT tasks that each cost UNIT, and a last one that's placed after them. They're all due
# just as they could finish, except that the last is due EARLY ticks sooner.
tight_tasks() {
  set_name="tight_tasks $*"
  awk -v count="$1" -v unit="$2" -v period="$3" -v early="$4" 'BEGIN {
    print "cores 1"
    for (i = 0; i < count; i++) {
      printf "task t%d cost %.0f deadline %.0f period %.0f\n", i, unit, count * unit, period - i
    }
    printf "task last cost 1 deadline %.0f period %.0f\n", count * unit + 1 - early, period
  }' > tasks
}

expect_exact_fit() {
  tight_tasks "$@" 0
  expect_exit 0 "$PROGRAM" tasks --until 0
  tight_tasks "$@" 1
  expect_exit 1 "$PROGRAM" tasks --until 0
  expect_text err "there's no room for last"
}

for count in 12 13 65535 65536; do expect_exact_fit $count 1000 1000000000; done
for period in $(((1 << 47) - 1)) $((1 << 47)); do expect_exact_fit 20 1000000000000 $period; done

# With the last task's one tick, these cost a little less and a little more than 2^47 in all.
for unit in $(((1 << 43) - 1)) $((1 << 43)); do expect_exact_fit 16 $unit $((1 << 48)); done

# Runs are listed in 32-bit lanes until the timeline and two periods come to 2^31 - 1.
period=306783378
printf 'cores 1\ntask a cost %d period %d\n' $period $period > tasks
for until in $((5 * period)) $((5 * period + 1)) $(((1 << 31) + 1)); do
  awk -v period=$period -v until=$until 'BEGIN {
    for (job = 0; job * period < until; job++) {
      end = (job + 1) * period
      printf "%10.0f  %10.0f     0  a, job %d: work\n", job * period, end < until ? end : until, job
    }
  }' > expected
  "$PROGRAM" tasks --until $until --runs > out
  grep ', job ' out | cmp - expected
done

# In each of the four tables, a core's number ends where its heading does, even if it's the wider.
for count in 10000 10001; do
  for period in 10 10000000000; do
    awk -v count=$count -v period=$period 'BEGIN {
      print "cores " count
      for (i = 0; i < count; i++) printf "task t%d cost %.0f period %.0f\n", i, period, period
    }' > tasks
    "$PROGRAM" tasks --runs > out
    awk '
      /^$/ { end = 0; next }
      /core  / { end = index($0, "core") + 3; tables++; next }
      end && substr($0, end, 3) !~ /[0-9]  / { print "out of line: " $0; exit 1 }
      END { if (tables != 4) exit 1 }' out
  done
done
