# coresplit

coresplit is a command that decides which core of a processor should run each of your periodic tasks, so that none misses a deadline. It's for tasks that would fit the processor in total, when no single core has room for the last few. It places whole tasks where it can, and splits the others into pieces that run on different cores, one after another. It then prints the assignment and a simulated timeline, which includes the cost of moving between cores.

## Running it
Build the command, and give it a file of tasks:

    stet build
    tmp/main examples/lidar.tasks

That file describes three cores and five tasks. A task releases a job once in every `period`, and each job needs `cost` ticks of a core's time. Moving a job to another core takes `migration` more ticks.

    cores 3
    migration 1

    task returns   cost 14 period 20
    task ground    cost 26 period 40
    task clusters  cost 25 period 40
    task tracking  cost 22 period 40
    task imu       cost 1  period 10 deadline 5

No two of the first four tasks fit on one core, so one of them is split:

    5 tasks with a load of 262.5% on 3 cores, 1 split.

    core  task                  offset  cost  deadline  period    load
       0  returns                    0    14        20      20   70.0%
       0  imu                        0     1         5      10   10.0%
       0  tracking (remainder)      15     8        25      40   20.0%
       0  (in all)                                              100.0%
       1  ground                     0    26        40      40   65.0%
       1  (in all)                                               65.0%
       2  clusters                   0    25        40      40   62.5%
       2  tracking (first)           0    15        15      40   37.5%
       2  (in all)                                              100.0%

    tracking runs for 15 on core 2, then moves to core 0 for 1 of migration and 7 more of work.

    Timeline from 0 to 40, in steps of 1 (# work, m migration)

    core  task                  0    5    10   15   20   25   30   35
       0  returns               .#########.#####.........#####.#########
       0  imu                   #.........#.........#.........#.........
       0  tracking (remainder)  ................m###.####...............
       1  ground                ##########################..............
       2  clusters              ...............#########################
       2  tracking (first)      ###############.........................

    core  work  migration  idle
       0    39          1     0
       1    26          0    14
       2    40          0     0

The first table has a row for each whole task and each piece. A piece is released `offset` ticks after its task is, and its deadline counts from then. The timeline shows each core running the job with the earliest deadline first.

## The task file
The command reads the named file, or standard input if there's none. Times are whole numbers of ticks up to 10^18, and a tick can be any unit that you like.

| Line | Meaning |
|-|-|
| `cores N` | There are this many identical cores, numbered from 0. Every file needs this line. |
| `migration N` | Each move of a split task's job takes this much extra time. It's 0 if it's left out. |
| `task NAME cost N period N` | This is a task. Add `deadline N` if it's due before its period ends, `migration N` if it has its own overhead, and `core N` to pin it to a core. A pin is from 0 to 65535, and less than `cores`. The fields may come in any order. |

A line ends at a line feed, a carriage return, or a carriage return and then a line feed, and a file may mix them. `#` starts a comment, which stops where its line ends. A comment that has U+000B, U+000C, U+0085, U+2028 or U+2029 anywhere in it is refused, since some editors show those as line breaks and a task after one would be lost. A byte that isn't UTF-8 is a mistake of its line, even in a comment.

The first bad line is reported as soon as it and its ending have arrived, and nothing more is read. After a lone carriage return, that takes one more byte.

## Options
| Option | Meaning |
|-|-|
| `--until N` | The timeline ends at this time, and 0 leaves it out. The default is the longest period, or 100 of the shortest if that's less. |
| `--runs` | Every run of a job is listed too, with its exact start and end. |
| `--pieces N` | A task may have up to this many pieces, from 2 to 16. The default is 2. |
| `--effort N` | This limits the work that goes into deciding whether a core can take a task, as the next section explains. The default is a million. |

## How it finds a plan
To decide whether a core can take one more task, the command runs a *demand test*. A core passes if there's no span of time in which more work is due than fits. The test only has to look at some lengths of span, which are its *checkpoints*. If it would need more checkpoints than `--effort` allows, it's *undecided*, and the task doesn't go on that core.

Unless it's pinned, each task goes whole on the lowest-numbered core that's shown to take it. A task that no core can take whole is a *leftover*, and the leftovers are split once the others are placed. A leftover is split in two if it can be. Its first piece is *urgent*, which means that its deadline equals its cost, so it runs at once and always ends at the same point. Its *remainder* is released then on another core, and has all the time that's left. That core pays for the migration, once for each job, before it resumes the work.

One such pass over the tasks is a *try*. The first try takes the densest tasks first, which is by cost over deadline. If that fails, a second takes those with the longest periods first. Both orders are tried with a limit of 2 pieces, then with 3, and so on up to `--pieces`. The first plan that's found is printed.

## Exit codes
| Code | Meaning |
|-|-|
| 0 | It printed a plan. |
| 1 | It found no plan, because a task had no room or the total load is more than the cores. |
| 2 | The input or an option was bad. |
| 3 | It found no plan, and a try gave up on an undecided demand test. A larger `--effort` may help. |
| 4 | Some of the output was lost. |
| 141 | The output's pipe was closed, as after `\| head`, and it ended quietly. |

The total load is the sum of cost over period, without migration. If it's more than the number of cores, by however little, the command says that the tasks need more time than the cores have, and doesn't search. The percentage in that message is rounded, so it may look like an exact fit.

## Splitting a task into more pieces
In examples/slivers.tasks, no two cores have enough to spare for the last task:

    cores 3
    migration 1

    task returns   cost 15 period 20
    task ground    cost 15 period 20
    task clusters  cost 15 period 20
    task deskew    cost 12 period 20

So it gets no plan by default, but `tmp/main examples/slivers.tasks --pieces 3 --until 0` prints:

    4 tasks with a load of 285.0% on 3 cores, 1 split.

    core  task                offset  cost  deadline  period    load
       0  returns                  0    15        20      20   75.0%
       0  deskew (first)           0     5         5      20   25.0%
       0  (in all)                                            100.0%
       1  ground                   0    15        20      20   75.0%
       1  deskew (piece 2)         5     5         5      20   25.0%
       1  (in all)                                            100.0%
       2  clusters                 0    15        20      20   75.0%
       2  deskew (remainder)      10     4        10      20   20.0%
       2  (in all)                                             95.0%

    deskew runs for 5 on core 0, then moves to core 1 for 1 of migration and 4 more of work, then moves to core 2 for 1 of migration and 3 more of work.

If a leftover can't be split in two, and the limit allows another piece, it gets the longest urgent piece that any core is shown to take. What's left is split in the same way among the other cores. So every piece but the last is urgent, and every piece after the first is released at the deadline of the one before, and pays the migration overhead.

## Pinning a task
`core N` on a task's line keeps it whole, on that core. The file examples/pinned.tasks has:

    cores 4

    task returns   cost 14 period 20
    task ground    cost 8  period 40
    task imu       cost 1  period 10 deadline 5 core 2

So `tmp/main examples/pinned.tasks --until 0` prints:

    3 tasks with a load of 100.0% on 4 cores, 0 split.

    core  task      offset  cost  deadline  period   load
       0  returns        0    14        20      20  70.0%
       0  ground         0     8        40      40  20.0%
       0  (in all)                                  90.0%
       2  imu            0     1         5      10  10.0%
       2  (in all)                                  10.0%

    2 cores are not needed.

Every try begins with the pinned tasks, which are their cores' first rows, in the file's order. The other tasks are then packed and split on all of the cores, and may share one with them. A core that gets nothing has no rows, and the others keep their numbers.

Several tasks may name one core. If they aren't shown to pass the demand test together, there's no plan, even if other cores are free.

## Limits
**The packing is greedy.** It never moves a task that it has placed, so "there's no room" doesn't mean that no plan exists.

**Some sets are slow.** Tens of thousands of tasks often take less than a second. But the packing fills each core before the next, so even a half-empty processor has cores that are all but full, and if their tasks are due early, their demand tests are long. These are the slow cases:
- Hundreds or thousands of tasks with early deadlines and unrelated periods can take seconds, and a few such sets take a minute or more.
- A nearly full core is much slower to test if its tasks' costs add up to 2^47 ticks or more, or it has over 65,000 tasks.
- A refusal takes two tries for each limit on the pieces, so 30 with `--pieces 16`. With thousands of cores, that or many long splits can take half a minute.
- Tens of thousands of identical tasks on thousands of cores can take seconds. So can as many that fill one core exactly, or a million whose total load all but exactly equals the cores.
- A very large `--until` can take hours, if a core's periods are very unequal or it's all but full. `--runs` is several times slower if the timeline and two periods together pass 2^31 ticks.

**`--effort` trades time against finding a plan.** A smaller one, such as 20000, is quicker for sets with long demand tests, but it may change the answer: a task may go on another core or be split differently, or the search may give up. A plan that's printed is safe at any effort. An effort as low as 100 can be far slower than the default. No effort settles a test that would have to look beyond 4 × 10^18 ticks, though the message still advises a larger one.

The command uses several threads. Set `STET_CORES=1` to keep it to one.

## What's proved
The compiler proves these of the code that runs, for any tasks and pins, any `--effort` and any `--pieces`. They start from the tasks as they were read, and end before the answer is turned into text.

These hold for every plan:
- Every core passes the demand test, however long the span.
- Each task is there exactly once, on cores that exist. A pinned task is whole, and on the core that it names.
- A task is split only when no core can take it whole, even beside only the whole tasks.
- A split task's pieces add up exactly to its cost plus one migration overhead for each move. There are no more of them than `--pieces` allows, and each has some of the task's own work.
- The pieces are all on different cores, and never run at the same time. Each is released at the deadline of the one before, the last is due when the task is, and all but the last are urgent.
- The pieces that are passed on to be printed and simulated are just the plan's.

These hold for the search:
- The demand test is never wrong, though it may be undecided.
- Its shortcuts accept just the tasks that the test without them does, at the same effort, and a core that's ruled out without a test really has no room. The quick check for an overload also agrees with that test, assuming that the test ends without a crash.
- The search for a split only finds "no room" if no urgent first piece and remainder would fit on any pair of cores, beside what's been placed already. A longer split may still exist.
- The plan is that of the first try that finds one, so allowing more pieces never loses or changes a plan.
- The tasks are refused for their total load exactly when it's more than the cores, with no rounding. No schedule could run such tasks.

These hold for the timeline:
- Every job gets all of its time, migration included, between its release and its deadline. That includes the jobs after the timeline's end.
- The simulation behind the chart follows that schedule in every tick. It gives the chart the right totals of work and migration, and the right steps in which each piece works or migrates, even when it jumps ahead to save time.

## What's only tested
- It's only tested that a plan is found when the rules above give one, and that the command ends without a crash.
- Which plan is chosen is compared with a slow, plain planner. That covers the two orders, placing pinned tasks first, the length and core of each piece, the task that a refusal names, and the choice between "no room" and "gave up".
- The list that `--runs` prints usually comes from a second, quicker simulation. That one is tested against the proved one, and checks as it runs that no job is late.
- Reading the file and reporting its mistakes are only tested. So is all of the printing, including the rounded percentages, the chart's symbols, the messages and the exit codes.
- Speed is only tested, by giving some hard sets a time limit.

To check all of this, run `stet prove --thorough` and then `stet test --thorough --scripts`. The claims are beside the code in src, and the longer arguments are in src/proofs. NOTES.md has the finer rules, such as how ties are broken.
