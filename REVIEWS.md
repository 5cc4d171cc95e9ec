# Reviews

## 2027-01-08, a second review, at 81d7abf
I looked where the review below didn't, and found no wrong answer, lost output or panic. There's one more bug about time. This one needs no options, and no full processor.

### Bug: 2,000 tasks that leave half of the cores idle take over three minutes, in nanoseconds
This writes 2,000 tasks that load 32 cores to 47%. Their costs are from 1 µs to 5 ms, their periods are whole milliseconds from 10 ms to a minute, and each is due at 90% of its period. `unit` is the number of ticks in a microsecond.

    awk -v seed=2 -v n=2000 -v unit=1000 '
      function r() { seed = seed * 16807 % 2147483647; return seed / 2147483647 }
      BEGIN {
        print "cores 32"
        for (i = 0; i < n; i++) {
          p = 1000 * unit * int(10 * 6000 ^ r()); c = unit * int(5000 ^ r())
          printf "task t%d cost %d period %.0f deadline %.0f\n", i, c, p, p * 9 / 10
        }
      }' > roomy.tasks

| Input | What it did | Time |
|-|-|-|
| as above, in nanoseconds | a plan with no splits, and 16 cores not needed | **201 s** |
| `unit=1`, the same tasks in microseconds | put every task on the same core as above | 2.5 s |
| nanoseconds, with `--effort 20000` | a plan with no splits, and 16 cores not needed | 5 s |
| `seed=1 n=3000` | a plan with no splits, and 11 cores not needed | **305 s** |
| `seed=1 n=3000 unit=1` | the same counts | 5 s |

It prints nothing while it works. The program from before pins (72a847e) takes as long on the first file, and prints the same.

**The right answer** is the same plan, in seconds. README.md allows times "in any one unit", and the microsecond file shows that this plan doesn't need minutes. README.md does warn that tests of "a nearly full core" are much slower beyond 2^47 ticks. But a user whose processor is half empty, and whose longest period is under 2^36 ticks, can't tell that this means them. Its only advice on `--effort` is to raise it.

It isn't rare when there are thousands of tasks with fine ticks and early deadlines. Of 1,000 drawn sets with up to 3,000 tasks and the default options, 12 took over 15 s, four at a time. Seven of those 12 were at most 80% full.

### For the owner to decide
- **After a bad line, it still reads all of its input before it reports the mistake.** NOTES.md says that "reading stops" there, which is only true of the parsing. `yes | tmp/main` was still silent when I stopped it after 5 s, and someone who types the tasks sees nothing until Ctrl-D.
- **One byte that isn't UTF-8 refuses the file with no line number,** even in a comment, such as `# café` saved as Latin-1. It also hides a mistake on an earlier line.

### What I tried
- **14,500 drawn files with many cores or crowded ones:** up to 700 cores, or about 70 tasks to a core, with pins, up to 5 pieces, efforts from 0 to a million, and periods around 2^15, 2^24, 2^32, 2^47 and 10^18. In the 9,884 plans, the pieces added up, the pins were kept, each piece's `load` was right, and every run matched a separate simulator's. I didn't check the choice of plan, or the refusals, against a model.
- **Threads:** each of those files gave the same bytes with `STET_CORES=1` as with one of 2, 3, 7 and 32.
- **The ticket's promise about files with no pins:** each such file gave the same output, message and exit code as 72a847e does. The three files of `bench/loads.sh` take the same time, to about 2%.
- **Changing one thing in 19,766 small sets that had a plan:** one more core, no migration overhead, a unit a million times finer, and pinning one or all of the whole tasks where they already were. None lost its plan.
- **Slow and interrupted streams:** input that comes a few bytes at a time with mixed line endings, pipes that don't block, a terminal, a stalled reader of `--runs` (memory stays at 10 MB), and stopping and continuing the process. A limit on the output's size exits with 4.
- **A file that changes while it's read:** one that's renamed over is read as it was, and one that's rewritten is refused.
- **Arguments and text:** repeated and misspelled options, two files, odd file names, numbers such as `+5`, `1_0` and `5ms`, and names with wide, joined or invisible characters.

## 2027-01-08, at f7e3c1d
I found no wrong answer, lost output or panic. There's one bug, and it's about time.

### Bug: a nearly full set of 480 tasks takes four minutes, with `--pieces 6` or more
This writes 480 tasks that fill 8 cores to 99.998%. Their periods are from 10 ms to 1 s, in nanoseconds, and they're due a little early.

    awk -v seed=1 -v n=480 -v cores=8 -v fill=0.99998 '
      function r() { seed = seed * 16807 % 2147483647; return seed / 2147483647 }
      BEGIN {
        print "cores " cores
        for (i = 0; i < n; i++) total += share[i] = 1 + r()
        for (i = 0; i < n; i++) {
          p = int(1e7 + 99e7 * r() ^ 3); c = int(p * share[i] * cores * fill / total)
          printf "task t%d cost %d period %d deadline %d\n", i, c, p, p - (p - c) * r() / 4
        }
      }' > full.tasks

| Options | What it did | Time |
|-|-|-|
| none | no room for t17, exit 1 | 0.3 s |
| `--pieces 5` | the same | 4 s |
| `--pieces 6` | gave up on t17, exit 3 | **235 s** |
| `--pieces 6 --effort 20000` | the same | 17 s |
| `--pieces 16` | a plan with 2 splits | **237 s** |
| `--pieces 16 --effort 20000` | the same plan, byte for byte | 22 s |

**The right answer** is the same one, in seconds. README.md says that giving up on a set that all but fits "can take seconds", and that the time of more pieces is pieces times cores, which is tiny here. Raising `--pieces` is what a user would try after "no room", and the smaller effort shows that these answers don't need minutes.

It takes a very full set. Of about 11,800 drawn sets that were 90% to 100% full, four took over 45 s. All four had `--pieces 16`, and were at least 99.9% full. With the script above, `seed=1 n=2000 cores=32 fill=0.9999` takes 91 s with `--pieces 16`, and a smaller effort hardly helps.

### For the owner to decide
README.md or NOTES.md names each of these, or its rules allow it. I tried each, and it could hurt a user.
- **A long timeline can take minutes, with no warning.** Take `cores 1`, `task a cost 1000 period 10000` and `task b cost 1000 period 60000000000`. An hour in nanoseconds, `--until 3600000000000`, takes 16 s. With b's period an hour, I stopped a day's timeline after 100 s.
- **Over 65,000 tasks on a core are slow.** 100,000 with early deadlines, pinned to one core at 90%, take 22 s. I stopped a million on 8 cores after 100 s.
- **"There's no room" can be said of a small set that fits whole.** On 2 cores with `migration 1`, costs of 4, 4, 3, 3, 3 and 3 with a period of 10 are refused, though 4 + 3 + 3 fits on each. The message doesn't say that the search is greedy.
- **A larger `--effort` is advised where none can help.** One case is `cores 1`, `task a cost 500000003 period 1000000006 deadline 1000000005` and `task b cost 5000000011 period 10000000022`.
- **A file that's cut short in its last line may still get a plan,** since that line needs no ending. `core 12` cut to `core 1` pins the task to core 1, and exits with 0.
- **A comment runs on past U+0085 and U+2028,** which some editors show as line breaks. A task after one is left out silently. Only LF, CR and CR LF end a line.

### What I tried
- **A separate planner and simulator,** written in Python, on about 13,600 drawn files. They had up to 20 cores, times up to 10^18, pins, ties, overheads, up to 16 pieces, shuffled fields and mixed line endings. I compared the table, the chart, the totals, every run and the task that a refusal names. All agreed, 70 of them only once the model had NOTES.md's rules for undecided tests. I couldn't compare 24: the model was too slow for 19, and the program gave up on 5.
- **The 24 given cases,** which all pass.
- **Edges:** pins of -1, 65535 and 65536, `core` twice or with no number, 2^63 - 1 cores, the least and most `--effort`, and times and job numbers past 10^8 and 10^9 in `--runs`.
- **Odd text:** tasks named like fields, a 4 MB name, byte order marks, control characters, bad UTF-8 and empty input.
- **Files:** a link, a pipe, a folder, the program's own output as its input, a full disk and a closed standard output.
- **Size:** a million tasks pinned to 65,536 cores with `--runs` (3 s), and 50 million runs on core 65535 alone (8 s).
