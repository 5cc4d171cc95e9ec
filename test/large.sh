#!/bin/sh
# Plans far more tasks than a real device has, and checks the printed runs against the input.
set -eu

# Checks the runs in the file out, up to $until, against the file tasks.
check_runs() {
  awk -v until=$until '
  function reject(why) { print why ": " $0; failed = 1; exit 1 }
  NR == FNR { if ($1 == "task") { cost[$2] = $4; period[$2] = $6 }; next }
  / runs for / { moves[$1] = gsub(/then moves/, "") }
  /, job [0-9]+: / {
    name = $4; sub(/,$/, "", name)
    job = $(NF - 1) + 0
    if ($1 < core_free[$3]) reject("a core does two things at once")
    if ($1 < task_free[name]) reject("a task runs on two cores at once")
    if ($1 < job * period[name] || $2 > (job + 1) * period[name]) reject("a job runs out of turn")
    core_free[$3] = task_free[name] = $2
    spent[name, job, $NF] += $2 - $1
  }
  END {
    if (failed) exit 1
    for (name in cost) for (job = 0; (job + 1) * period[name] <= until; job++) {
      if (spent[name, job, "work"] != cost[name]) reject(name " got the wrong amount of work")
      if (spent[name, job, "migration"] != 20000 * moves[name]) reject(name " paid the wrong overhead")
    }
  }' tasks out
}

# 5,000 tasks on 2,000 cores, in nanoseconds. The periods are unrelated, so hyperperiods are huge.
awk 'function next_random() { seed = seed * 16807 % 2147483647; return seed / 2147483647 }
BEGIN {
  seed = 1
  print "cores 2000\nmigration 20000"
  for (i = 0; i < 5000; i++) {
    period = int(5000000 + 45000000 * next_random())
    printf "task t%d cost %d period %d\n", i, period * (0.248 + 0.248 * next_random()), period
  }
}' > tasks

until=500000000
"$PROGRAM" tasks --until $until --runs > out
grep -q '^5,000 tasks .*, [1-9][0-9][0-9] split\.$' out

check_runs

# Threads share the printing, which must come out the same as on one, and stop if it can't be written.
STET_CORES=1 "$PROGRAM" tasks --until $until --runs | cmp - out

for blocks in 100 1000 4000; do
  code=0
  (trap '' XFSZ; ulimit -f $blocks; "$PROGRAM" tasks --until $until --runs > part 2> err) || code=$?
  [ $code = 4 ]
  grep -q 'the output is incomplete' err
done

# Each of 100 tasks needs the spare time of 16 cores, and so the most pieces that there can be.
awk 'BEGIN {
  print "cores 1600\nmigration 20000"
  for (i = 0; i < 1600; i++) print "task t" i " cost 47500000 period 50000000"
  for (i = 0; i < 100; i++) print "task u" i " cost 39700000 period 50000000"
}' > tasks
"$PROGRAM" tasks --pieces 15 2>&1 | grep -q "there's no room for u0,"
"$PROGRAM" tasks --pieces 16 --until $until --runs > out
[ "$(grep -c '(piece 15), job 0: work' out)" = 100 ]
check_runs

# Two tasks are pinned to every odd core that a pin can name, and most of the even ones get nothing.
awk 'BEGIN {
  for (i = 0; i < 2000; i++) print "task u" i " cost 300000000 period 500000000"
  for (i = 0; i < 65536; i++) print "task t" i " cost 90000000 period 500000000 core " 65535 - 2 * (i % 32768)
  print "cores 65536"
}' > tasks
"$PROGRAM" tasks --until $until --runs > out
grep -q '^31,768 cores are not needed\.$' out
check_runs
awk 'NR == FNR { if ($7 == "core") pin[$2 ","] = $8; next }
  /, job / && $4 in pin && $3 != pin[$4] { print "a task left its core: " $0; exit 1 }' tasks out

# A million lines are all counted, from a file or a pipe, whichever ending they have.
for ending in '\n' '\r\n' '\r'; do
  awk -v ORS="$ending" 'BEGIN {
    for (i = 0; i < 1000000; i++) print "task t" i " cost 1 period 9" (i % 2 ? " # note" : "")
    print "task t0 cost 1 period 9"
  }' > tasks
  timeout 30 "$PROGRAM" tasks 2>&1 | grep -q "line 1000001: there's already a task named t0"
  cat tasks | timeout 30 "$PROGRAM" 2>&1 | grep -q "line 1000001: there's already a task named t0"
done

# 300,000 tasks with unrelated periods fill their cores exactly, so only an exact sum can tell that
# one more tick is too much. Adding them one at a time would take minutes.
awk 'BEGIN {
  print "cores 150000"
  for (i = 1; i <= 150000; i++) {
    period = 1000000000000000 + i
    cost = i * 3000000000
    printf "task a%d cost %.0f period %.0f\n", i, cost, period
    printf "task b%d cost %.0f period %.0f\n", i, 2 * (period - cost), 2 * period
  }
}' > tasks
timeout 30 "$PROGRAM" tasks --until 0 > out
grep -q '^300,000 tasks .*, 0 split\.$' out

echo 'task last cost 1 period 1000000000000000000' >> tasks
timeout 30 "$PROGRAM" tasks 2>&1 | grep -q 'the tasks need more time than the cores have'
