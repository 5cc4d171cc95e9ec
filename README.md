# coresplit

Packs periodic tasks onto cores, and splits the few that won't fit. A split task runs an urgent first piece on one core, and moves at a fixed point to another for the remainder. With `--pieces`, it may cross more cores on the way. Each core runs the job with the earliest deadline first. It prints the assignment, and a simulated timeline that includes the cost of migrating.

    stet build
    tmp/main examples/lidar.tasks

That file has:

    cores 3
    migration 1

    task returns   cost 14 period 20
    task ground    cost 26 period 40
    task clusters  cost 25 period 40
    task tracking  cost 22 period 40
    task imu       cost 1  period 10 deadline 5

No two of the first four tasks fit on one core, so one of them is split:

    5 tasks with a load of 262.5% on 3 cores, 1 split.

    core  task                  offset  cost  deadline  period    load
       0  returns                    0    14        20      20   70.0%
       0  imu                        0     1         5      10   10.0%
       0  tracking (remainder)      15     8        25      40   20.0%
       0  (in all)                                              100.0%
       1  ground                     0    26        40      40   65.0%
       1  (in all)                                               65.0%
       2  clusters                   0    25        40      40   62.5%
       2  tracking (first)           0    15        15      40   37.5%
       2  (in all)                                              100.0%

    tracking runs for 15 on core 2, then moves to core 0 for 1 of migration and 7 more of work.

    Timeline from 0 to 40, in steps of 1 (# work, m migration)

    core  task                  0    5    10   15   20   25   30   35
       0  returns               .#########.#####.........#####.#########
       0  imu                   #.........#.........#.........#.........
       0  tracking (remainder)  ................m###.####...............
       1  ground                ##########################..............
       2  clusters              ...............#########################
       2  tracking (first)      ###############.........................

    core  work  migration  idle
       0    39          1     0
       1    26          0    14
       2    40          0     0

A piece is released `offset` after its task is, and its deadline counts from then.

## More pieces
In examples/slivers.tasks, no two cores have enough to spare for the last task:

    cores 3
    migration 1

    task returns   cost 15 period 20
    task ground    cost 15 period 20
    task clusters  cost 15 period 20
    task deskew    cost 12 period 20

So it gets no plan by default, but `tmp/main examples/slivers.tasks --pieces 3 --until 0` prints:

    4 tasks with a load of 285.0% on 3 cores, 1 split.

    core  task                offset  cost  deadline  period    load
       0  returns                  0    15        20      20   75.0%
       0  deskew (first)           0     5         5      20   25.0%
       0  (in all)                                            100.0%
       1  ground                   0    15        20      20   75.0%
       1  deskew (piece 2)         5     5         5      20   25.0%
       1  (in all)                                            100.0%
       2  clusters                 0    15        20      20   75.0%
       2  deskew (remainder)      10     4        10      20   20.0%
       2  (in all)                                             95.0%

    deskew runs for 5 on core 0, then moves to core 1 for 1 of migration and 4 more of work, then moves to core 2 for 1 of migration and 3 more of work.

Each task goes whole on the lowest-numbered core that's shown to take it. A leftover is split in two if it can be. Otherwise it gets the longest urgent piece that any core is shown to take, and what's left is split in the same way among the other cores. Every piece but the last is urgent, which means that its deadline equals its cost. Every piece after the first is released at the deadline of the one before, and pays the migration overhead before it resumes the work. The last has all the time that's left.

The tasks are tried densest first, which is by cost over deadline, and then longest period first. Both orders are tried with a limit of 2 pieces, then with 3, and so on up to `--pieces`. The first plan that's found is printed.

## Pinning a task
`core N` on a task's line keeps it whole, on that core. examples/pinned.tasks has:

    cores 4

    task returns   cost 14 period 20
    task ground    cost 8  period 40
    task imu       cost 1  period 10 deadline 5 core 2

So `tmp/main examples/pinned.tasks --until 0` prints:

    3 tasks with a load of 100.0% on 4 cores, 0 split.

    core  task      offset  cost  deadline  period   load
       0  returns        0    14        20      20  70.0%
       0  ground         0     8        40      40  20.0%
       0  (in all)                                  90.0%
       2  imu            0     1         5      10  10.0%
       2  (in all)                                  10.0%

    2 cores are not needed.

Every try begins with the pinned tasks, which are their cores' first rows, in the file's order. The other tasks are then packed and split on all of the cores, and may share one with them. A core that gets nothing has no rows, and the others keep their numbers.

Several tasks may name one core. If they aren't shown to pass the demand test together, there's no plan, even if other cores are free.

## Input
It reads the named file, or standard input. A byte that isn't UTF-8 is a mistake of its line, even in a comment. A line ends at a line feed, a carriage return, or a carriage return and then a line feed, and a file may mix them. `#` starts a comment, which stops where its line ends. A comment that has U+000B, U+000C, U+0085, U+2028 or U+2029 in it is refused, even at its end, since some editors show those as line breaks and a task after one would be lost. Times are whole numbers up to 10^18, in any one unit.

The first bad line is reported as soon as it and its ending have arrived, and nothing more is read. After a lone carriage return, that takes one more byte.

| Line | Meaning |
|-|-|
| `cores N` | How many identical cores there are. |
| `migration N` | The extra time that each move of a split task's job takes. It's 0 if it's left out. |
| `task NAME cost N period N` | A task. Add `deadline N` if it's due before its period ends, `migration N` if it has its own overhead, and `core N` to pin it. A pin is from 0 to 65535, and less than `cores`. The fields may come in any order. |

| Option | Meaning |
|-|-|
| `--until N` | When the timeline ends. 0 leaves it out. The default is the longest period, or 100 of the shortest if that's less. |
| `--runs` | Also list every run, with its exact start and end. |
| `--effort N` | The most checkpoints that one demand test may look at. The default is a million. |
| `--pieces N` | The most pieces that one task may have, from 2 to 16. The default is 2. |

It exits with 0 for a plan, 1 if it found none, 2 for bad input, 3 if it found none and any try gave up on an undecided demand test, and 4 if output was lost. With 3, a larger `--effort` may help, but no effort settles a test that would have to look beyond 4 × 10^18 ticks, though the message is the same. A closed pipe, as after `| head`, ends it quietly with 141. The packing is greedy, so "there's no room" doesn't mean that no plan exists.

The total load is the sum of cost over period, without migration. If it's more than the number of cores, by however little, the command says that the tasks need more time than the cores have, and exits with 1 without searching. The percentage in that message is rounded, so it may look like an exact fit.

## What's proved
These hold for any tasks and pins, any `--effort` and any `--pieces`, and are about the code that runs, shortcuts included. They start from the tasks as they were read, and stop short of the text: reading the file, printing the answer, and choosing a refusal's message and exit code are only tested. The claims are beside the code, and the longer arguments are in src/proofs.

**The plan** (src/planner.stet and src/pieces.stet)
- **Every core passes the demand test:** in no span of time, however long, is more work due than fits.
- **A pinned task is whole, and on the core that it names.**
- **A task is split only when no core can take it whole,** even beside only the whole tasks.
- **The search for a split only finds "no room" if no split in two would fit:** no urgent first piece and remainder would pass on any pair of cores, beside what's been placed already (src/no_room.stet). A longer split may still exist, and so may a plan that places the earlier tasks differently.
- **Each task is there exactly once,** on cores that exist.
- **A split task's pieces add up** exactly to its cost plus one migration overhead for each move. There are no more of them than `--pieces` allows, and each has some of the task's own work.
- **The pieces are all on different cores, and their turns never overlap.** A turn lasts from a piece's release to its deadline. Each begins as the one before ends, the last ends at the task's deadline, and every piece but the last is urgent.
- **Allowing more pieces never loses or changes a plan.** The planner returns the plan of the first try that finds one.
- **The pieces that are passed on to be printed and simulated are just the plan's,** each with its task, core, offset, migration, cost, deadline and period (src/layout.stet and src/main.stet). The percentages in the `load` column are rounded, and only tested.

**The total load** (src/planner.stet and src/total_load.stet)
- **The planner refuses the tasks for their load exactly when it's more than the cores,** with no rounding. It then doesn't search, give up or name a task.
- **No schedule could run such tasks:** in some span, more work is due than all of the cores can do.

**The demand test** (src/demand.stet, src/bins.stet, src/sieve.stet and src/notebook.stet)
- **It's never wrong,** though it skips checkpoints, and may be undecided.
- **Its quick form accepts just what the plain one does,** at the same effort. So the search for a core finds the lowest-numbered one that the plain test would accept. A core that's ruled out without a test really has no room. That includes the answers that are recalled from earlier tests.
- **Its quick check for an overload finds one just when the plain test does,** at the same effort. That assumes that the plain test ends without a crash. How the search uses those answers to choose between "no room" and "gave up" is only tested, apart from what's said of "no room" above.

**The timeline** (src/timeline.stet, src/simulation.stet and src/chart.stet)
- **Every job gets all of its time,** migration included, within its turn, and no tick runs two pieces of a split task. That's proved of a timeline that's defined tick by tick from 0, so it covers the jobs that are never simulated.
- **The simulation behind the chart follows that timeline in every tick.** The list that `--runs` prints usually comes from another simulation, which is only tested.
- **The chart has that timeline's totals of work and migration, and its steps in which each piece works or migrates.** That holds even when the chart saves time by jumping ahead, as it may if its steps are long.
- **A jump lands less than a hyperperiod before its aim.** A hyperperiod is the least common multiple of the core's periods. That it aims near the end, and usually lands closer than that, is only tested.

## What's only tested or checked at run time
- **That there's an answer at all.** The proofs are about the plans and timelines that are returned. That a plan is found, and that the command ends without a crash, are tested.
- **Which plan is chosen.** The two orders of the tasks, the length and core of each piece, and the task that a refusal names are compared with a plain planner's, at small and large efforts. That includes the shortcut to the longest first piece (src/offers.stet), which is only proved to offer one that fits. That it only gives up on a split that the tests leave open is compared, for two pieces, with trying every pair and every handoff. Longer splits are compared with following the rules tick by tick, which also checks that a small effort never makes it say "no room" for a leftover that those rules would split.
- **The rest of the rules for pins.** Tests check that pinned tasks are placed first, in the file's order, and that one only has no room if its core's pinned tasks fail the demand test together. That a file with no pins gets the answer that it did before rests on the older tests.
- **The list that `--runs` prints.** It usually comes from a second simulation, of sixteen cores at once (src/lockstep.stet). That one is tested against the proved one, and checks at run time that no run is too late for its job's deadline. Merging the cores' runs is tested too.
- **Reading and writing text.** That's reading the file, with any mix of line endings and however it's cut up on its way in, reporting its first mistake at once, and refusing a comment with a line break, a repeated name or a pin to a core that isn't there. It's also going through the layout to turn its pieces, steps, totals and runs into lines, including the choice between `#` and `+`.
- **How long it takes.** test/speed.sh gives sets with long demand tests a time limit, and compares their answers with those that plain scans gave.

The tests try both sides of the limits at which a fast path hands over to a slower one: 4, 12 and 65,536 loads on a core, a total cost of 2^47 on one, a first piece's eighth undecided test, cores of 3 and 7 pieces in `--runs`, and runs that end near 2^31. test/limits.sh tries the main ones with the built program. One limit is too large to try, which is that of 2^30 pieces in `--runs`. Only its highest piece number is tried, in one lane.

## Speed
`bench/loads.sh` writes these task files. Their periods are unrelated, from 1,000 to 1,000,000, and half of the tasks are due early. The times are for four processors with AVX-512, with the output thrown away.

| Tasks | Options | Time | Memory |
|-|-|-|-|
| 30,000 light ones that fill 128 cores to 97% | | 27 ms | 8 MB |
| 20,000 heavy ones that fill 8,192 cores to 98%, with 416 splits | | 24 ms | 7 MB |
| 640 heavy ones that fill 256 cores to 97% | `--until 600000000` | 2 ms | 3 MB |
| The same | `--until 60000000 --runs` | 50 ms | 9 MB |

The last prints 390 MB, and takes about 0.15 s into a pipe. Set `STET_CORES=1` to keep to one thread.

Some input misses the shortcuts. Runs are listed several times more slowly if the timeline and two periods together pass 2^31 ticks. Tests of a nearly full core are much slower if its tasks' costs add up to 2^47 ticks or more, or it has over 65,000 tasks. A refusal takes two tries for each limit on the pieces, so 30 with `--pieces 16`.

The packing fills each core before the next, so even a half-empty processor has cores that are all but full. If their tasks are due early, their tests are long. test/speed.sh writes these sets, which were timed on a slower machine than those above:

| Tasks | Options | Time |
|-|-|-|
| 2,000 that load 32 cores to 47%, in microseconds or nanoseconds | | 1 s |
| 480 that fill 8 cores to 99.998% | `--pieces 16` | 4 s |
| 2,000 that fill 32 cores to 99.99% | `--pieces 16` | 3 s |

Some sets are still slow. Of 400 drawn ones like those, with up to 3,840 tasks, 15 took from 10 to 31 s, and one took 90 s. That one was 99.99% full, with `--pieces 16` and costs beyond the 2^47 above. A smaller `--effort`, such as 20000, is quicker for such sets, but it may change the answer: a task may go on another core or be split differently, or the search may give up. An effort as low as 100 can be far slower, since the shortcuts need more than that.

Some time grows faster than the input:
- With many identical tasks it's tasks times cores. 22,400 of them on 16,000 cores, with 6,400 splits, take 5 s.
- With more than two pieces it's pieces times cores, in each try. With `--pieces 16`, refusing 20,000 heavy tasks that fill 8,192 cores to 99% takes 16 s, and giving 1,000 tasks 16 pieces each on 16,000 cores takes 27 s.
- For a core that's exactly full, with unrelated periods, it's the square of its tasks. 20,000 take 2 s.
- If the total load is within about 10^-19 of a core per task of filling the cores exactly, it's added up in long numbers. With unrelated periods, that takes up to 0.3 s for 100,000 tasks, and 3 s for a million.
- The chart simulates every one of a core's jobs if a step is shorter than any of its periods plus that piece's deadline. It may also do so for a core that's all but full, if its hyperperiod is longer than the timeline. A very large `--until` can then take hours.
