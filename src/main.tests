// These tests run the real main on a simulated machine. Those of reading the input are in
// input.tests.
import server/scenarios { CommandResult, run_command, start_command }

const roomy = "cores 3\ntask imu cost 1 period 4 deadline 2\ntask lidar cost 7 period 10\ntask gps cost 2 period 5"

const crowded =
  "cores 2\nmigration 1\ntask a cost 7 period 10\ntask b cost 6 period 10\ntask c cost 6 period 10"

const three_quarters = "cores 3\nmigration 1\ntask a cost 15 period 20\ntask b cost 15 period 20\n"
  + "task c cost 15 period 20\ntask d cost 12 period 20\n"

fn with_tool(scene: fn()) {
  scenarios.run(main, autostart: false, files: [("roomy", roomy), ("crowded", crowded)], scene)
}

fn refusal(exit_code: u8, message: Str) -> CommandResult {
  CommandResult { exit_code, stderr: "coresplit: {message}\n" }
}

fn no_room(name: Str, summary: Str) -> CommandResult {
  refusal(1, "no plan found: there's no room for {name}, whole or split ({summary})")
}

fn too_much(summary: Str) -> CommandResult {
  refusal(1, "no plan found: the tasks need more time than the cores have ({summary})")
}

fn gave_up(name: Str) -> CommandResult {
  refusal(3, "gave up: a demand test for {name} was undecided, and a larger --effort may settle it")
}

// Printing a plan

test "it prints the assignment, for a file or for standard input" with scenarios {
  stdout = """
    3 tasks with a load of 135.0% on 3 cores, 0 split.

    core  task      offset  cost  deadline  period   load
       0  lidar          0     7        10      10  70.0%
       0  imu            0     1         2       4  25.0%
       0  (in all)                                  95.0%
       1  gps            0     2         5       5  40.0%
       1  (in all)                                  40.0%

    1 core is not needed.

    """
  with_tool(() => {
    expect run_command("roomy --until 0") == CommandResult { stdout }
    expect run_command("--until 0", input: roomy) == CommandResult { stdout }
    expect run_command("- --until 0", input: roomy) == CommandResult { stdout }
  })
}

test "it says where a split task is handed over, and draws the timeline" with scenarios {
  stdout = """
    3 tasks with a load of 190.0% on 2 cores, 1 split.

    core  task           offset  cost  deadline  period    load
       0  a                   0     7        10      10   70.0%
       0  c (remainder)       4     3         6      10   30.0%
       0  (in all)                                       100.0%
       1  b                   0     6        10      10   60.0%
       1  c (first)           0     4         4      10   40.0%
       1  (in all)                                       100.0%

    c runs for 4 on core 1, then moves to core 0 for 1 of migration and 2 more of work.

    Timeline from 0 to 10, in steps of 1 (# work, m migration)

    core  task           0                             5
       0  a              ##########################################..................
       0  c (remainder)  ..........................................mmmmmm############
       1  b              ........................####################################
       1  c (first)      ########################....................................

    core  work  migration  idle
       0     9          1     0
       1    10          0     0

    """
  with_tool(() => { expect run_command("crowded") == CommandResult { stdout } })
}

test "a chart with longer steps marks those that have only some work" with scenarios {
  input = "cores 2\nmigration 7\ntask a cost 49 period 70\ntask b cost 42 period 70\n"
    + "task c cost 42 period 70\n"
  stdout = """
    3 tasks with a load of 190.0% on 2 cores, 1 split.

    core  task           offset  cost  deadline  period    load
       0  a                   0    49        70      70   70.0%
       0  c (remainder)      28    21        42      70   30.0%
       0  (in all)                                       100.0%
       1  b                   0    42        70      70   60.0%
       1  c (first)           0    28        28      70   40.0%
       1  (in all)                                       100.0%

    c runs for 28 on core 1, then moves to core 0 for 7 of migration and 14 more of work.

    Timeline from 0 to 70, in steps of 2 (# work, + some work, m some migration)

    core  task           0    10   20   30   40   50   60
       0  a              ########################+..........
       0  c (remainder)  ........................mmmm#######
       1  b              ..............#####################
       1  c (first)      ##############.....................

    core  work  migration  idle
       0    63          7     0
       1    70          0     0

    """
  with_tool(() => {
    expect run_command("", input: input) == CommandResult { stdout }
  })
}

test "--runs adds every run, in order of time" with scenarios {
  runs = """

    start    end  core  activity
        0      7     0  a, job 0: work
        0      4     1  c (first), job 0: work
        4     10     1  b, job 0: work
        7      8     0  c (remainder), job 0: migration
        8     10     0  c (remainder), job 0: work
       10     12     0  a, job 1: work
       10     12     1  c (first), job 1: work

    """
  with_tool(() => {
    stdout = run_command("crowded --until 12").stdout + runs
    expect run_command("crowded --until 12 --runs") == CommandResult { stdout }
  })
}

test "names are padded to their width in a terminal" with scenarios {
  input = "cores 1\ntask 雷達雷達雷 cost 6 period 10\ntask caméra cost 3 period 10\n"
  stdout = """
    2 tasks with a load of 90.0% on 1 core, 0 split.

    core  task        offset  cost  deadline  period   load
       0  雷達雷達雷       0     6        10      10  60.0%
       0  caméra           0     3        10      10  30.0%
       0  (in all)                                    90.0%

    """
  with_tool(() => {
    expect run_command("--until 0", input: input) == CommandResult { stdout }
  })
}

test "a file may have no tasks" with scenarios {
  stdout = "0 tasks with a load of 0.0% on 2 cores, 0 split.\n\n2 cores are not needed.\n"
  with_tool(() => {
    expect run_command("", input: "cores 2") == CommandResult { stdout }
  })
}

test "a reader that goes away ends the tool with 141" with scenarios {
  with_tool(() => {
    process = start_command("roomy")
    process.close_output()
    expect process.wait_for_exit(1m) == 141
  })
}

// Choosing a plan

test "a crowded core takes a task that just fits, and not one that's due a tick sooner"
    with scenarios {
  var input = "cores 2\n"
  for index in 0..14 {
    input.add("task s{index} cost 5 period {100 + index % 2 * 10} deadline 70\n")
  }

  input.add("task late cost 1 period 200 deadline 70\ntask just cost 1 period 200 deadline 71\n")
  stdout = """
    16 tasks with a load of 67.8% on 2 cores, 0 split.

    core  task      offset  cost  deadline  period   load
       0  s0             0     5        70     100   5.0%
       0  s1             0     5        70     110   4.5%
       0  s2             0     5        70     100   5.0%
       0  s3             0     5        70     110   4.5%
       0  s4             0     5        70     100   5.0%
       0  s5             0     5        70     110   4.5%
       0  s6             0     5        70     100   5.0%
       0  s7             0     5        70     110   4.5%
       0  s8             0     5        70     100   5.0%
       0  s9             0     5        70     110   4.5%
       0  s10            0     5        70     100   5.0%
       0  s11            0     5        70     110   4.5%
       0  s12            0     5        70     100   5.0%
       0  s13            0     5        70     110   4.5%
       0  just           0     1        71     200   0.5%
       0  (in all)                                  67.3%
       1  late           0     1        70     200   0.5%
       1  (in all)                                   0.5%

    """
  with_tool(() => {
    expect run_command("--until 0", input: input) == CommandResult { stdout }
  })
}

test "a core whose test is undecided is passed over for the next" with scenarios {
  input = "cores 2\ntask a cost 5 period 10 deadline 9\ntask b cost 6 period 12\n"
  stdout = """
    2 tasks with a load of 100.0% on 2 cores, 0 split.

    core  task      offset  cost  deadline  period   load
       0  a              0     5         9      10  50.0%
       0  (in all)                                  50.0%
       1  b              0     6        12      12  50.0%
       1  (in all)                                  50.0%

    """
  with_tool(() => {
    expect run_command("--effort 1 --until 0", input: input) == CommandResult { stdout }
  })
}

test "the second order is tried without the option" with scenarios {
  input = "cores 3\nmigration 1\ntask a cost 6 period 10\ntask b cost 11 period 20\n"
    + "task c cost 22 period 40\ntask d cost 6 period 10\n"
  stdout = """
    4 tasks with a load of 230.0% on 3 cores, 1 split.

    core  task           offset  cost  deadline  period   load
       0  c                   0    22        40      40  55.0%
       0  d (first)           0     4         4      10  40.0%
       0  (in all)                                       95.0%
       1  b                   0    11        20      20  55.0%
       1  d (remainder)       4     3         6      10  30.0%
       1  (in all)                                       85.0%
       2  a                   0     6        10      10  60.0%
       2  (in all)                                       60.0%

    d runs for 4 on core 0, then moves to core 1 for 1 of migration and 2 more of work.

    """
  with_tool(() => {
    expect run_command("--until 0", input: input) == CommandResult { stdout }
    expect run_command("--pieces 16 --until 0", input: input) == CommandResult { stdout }
  })
}

test "the second order's plan with two pieces comes before the first's with three" with scenarios {
  input = "cores 3\ntask a cost 27 period 30 migration 1\ntask b cost 31 period 60\n"
    + "task c cost 15 period 40 migration 1\ntask d cost 7 period 10\ntask e cost 8 period 20\n"
  with_tool(() => {
    answer = run_command("--pieces 3", input: input)
    expect answer.stdout.contains(
      "\nd runs for 6 on core 2, then moves to core 0 for 0 of migration and 1 more of work.\n"
    )
    expect answer == run_command("", input: input)
  })
}

// More pieces

test "--pieces lets a task cross three cores, and each piece has its rows and runs" with scenarios {
  stdout = """
    4 tasks with a load of 285.0% on 3 cores, 1 split.

    core  task           offset  cost  deadline  period    load
       0  a                   0    15        20      20   75.0%
       0  d (first)           0     5         5      20   25.0%
       0  (in all)                                       100.0%
       1  b                   0    15        20      20   75.0%
       1  d (piece 2)         5     5         5      20   25.0%
       1  (in all)                                       100.0%
       2  c                   0    15        20      20   75.0%
       2  d (remainder)      10     4        10      20   20.0%
       2  (in all)                                        95.0%

    d runs for 5 on core 0, then moves to core 1 for 1 of migration and 4 more of work, then moves to core 2 for 1 of migration and 3 more of work.

    Timeline from 0 to 20, in steps of 1 (# work, m migration)

    core  task           0              5              10             15
       0  a              ...............#############################################
       0  d (first)      ###############.............................................
       1  b              ###############...............##############################
       1  d (piece 2)    ...............mmm############..............................
       2  c              #############################################...............
       2  d (remainder)  .............................................mmm#########...

    core  work  migration  idle
       0    20          0     0
       1    19          1     0
       2    18          1     1

    start    end  core  activity
        0      5     0  d (first), job 0: work
        0      5     1  b, job 0: work
        0     15     2  c, job 0: work
        5     20     0  a, job 0: work
        5      6     1  d (piece 2), job 0: migration
        6     10     1  d (piece 2), job 0: work
       10     20     1  b, job 0: work
       15     16     2  d (remainder), job 0: migration
       16     19     2  d (remainder), job 0: work

    """
  with_tool(() => {
    expect run_command("--pieces 3 --until 20 --runs", input: three_quarters)
      == CommandResult { stdout }
    expect run_command("", input: three_quarters)
      == no_room("d", "4 tasks with a load of 285.0% on 3 cores")
  })
}

test "each urgent piece is the longest that's left, and the limit has to allow them all"
    with scenarios {
  input = "cores 4\nmigration 5\ntask a cost 85 period 100\ntask b cost 82 period 100\n"
    + "task c cost 80 period 100\ntask d cost 80 period 100\ntask e cost 60 period 100 migration 2\n"
  stdout = """
    5 tasks with a load of 387.0% on 4 cores, 1 split.

    core  task           offset  cost  deadline  period    load
       0  a                   0    85       100     100   85.0%
       0  e (remainder)      58     8        42     100    8.0%
       0  (in all)                                        93.0%
       1  b                   0    82       100     100   82.0%
       1  e (piece 3)        40    18        18     100   18.0%
       1  (in all)                                       100.0%
       2  c                   0    80       100     100   80.0%
       2  e (first)           0    20        20     100   20.0%
       2  (in all)                                       100.0%
       3  d                   0    80       100     100   80.0%
       3  e (piece 2)        20    20        20     100   20.0%
       3  (in all)                                       100.0%

    e runs for 20 on core 2, then moves to core 3 for 2 of migration and 18 more of work, then moves to core 1 for 2 of migration and 16 more of work, then moves to core 0 for 2 of migration and 6 more of work.

    """
  with_tool(() => {
    expect run_command("--pieces 3 --until 0", input: input)
      == no_room("e", "5 tasks with a load of 387.0% on 4 cores")
    expect run_command("--pieces 4 --until 0", input: input) == CommandResult { stdout }
    expect run_command("--pieces 16 --until 0", input: input) == CommandResult { stdout }
  })
}

test "the deadline has to leave time for every move" with scenarios {
  input = "cores 3\nmigration 2\ntask a cost 17 period 20\ntask b cost 17 period 20\n"
    + "task c cost 17 period 20\ntask d cost 5 period 40 deadline "
  stdout = """
    4 tasks with a load of 267.5% on 3 cores, 1 split.

    core  task           offset  cost  deadline  period   load
       0  a                   0    17        20      20  85.0%
       0  d (first)           0     3         3      40   7.5%
       0  (in all)                                       92.5%
       1  b                   0    17        20      20  85.0%
       1  d (piece 2)         3     3         3      40   7.5%
       1  (in all)                                       92.5%
       2  c                   0    17        20      20  85.0%
       2  d (remainder)       6     3         3      40   7.5%
       2  (in all)                                       92.5%

    d runs for 3 on core 0, then moves to core 1 for 2 of migration and 1 more of work, then moves to core 2 for 2 of migration and 1 more of work.

    """
  with_tool(() => {
    expect run_command("--pieces 3 --until 0", input: input + "8\n")
      == no_room("d", "4 tasks with a load of 267.5% on 3 cores")
    expect run_command("--pieces 3 --until 0", input: input + "9\n") == CommandResult { stdout }
  })
}

test "--pieces is from 2 to 16" with scenarios {
  limit = each("1", "17", "0", "-2", "2.5", "many", "")
  with_tool(() => {
    answer = run_command("--pieces {limit}", input: three_quarters)
    expect answer.exit_code == 2 and answer.stdout == "" and answer.stderr.contains("--pieces")
  })
}

// Pins

test "a pinned task stays whole, and another is split in its place" with scenarios {
  input = "cores 3\nmigration 1\ntask returns cost 14 period 20\ntask ground cost 26 period 40\n"
    + "task clusters cost 25 period 40\ntask tracking cost 22 period 40 core 0\n"
    + "task imu cost 1 period 10 deadline 5 core 1\n"
  stdout = """
    5 tasks with a load of 262.5% on 3 cores, 1 split.

    core  task                  offset  cost  deadline  period    load
       0  tracking                   0    22        40      40   55.0%
       0  clusters (first)           0    18        18      40   45.0%
       0  (in all)                                              100.0%
       1  imu                        0     1         5      10   10.0%
       1  returns                    0    14        20      20   70.0%
       1  (in all)                                               80.0%
       2  ground                     0    26        40      40   65.0%
       2  clusters (remainder)      18     8        22      40   20.0%
       2  (in all)                                               85.0%

    clusters runs for 18 on core 0, then moves to core 2 for 1 of migration and 7 more of work.

    Timeline from 0 to 40, in steps of 1 (# work, m migration)

    core  task                  0    5    10   15   20   25   30   35
       0  tracking              ..................######################
       0  clusters (first)      ##################......................
       1  imu                   #.........#.........#.........#.........
       1  returns               .#########.#####.....#########.#####....
       2  ground                ##########################..............
       2  clusters (remainder)  ..........................m#######......

    core  work  migration  idle
       0    40          0     0
       1    32          0     8
       2    33          1     6

    """
  with_tool(() => {
    expect run_command("--until 40", input: input) == CommandResult { stdout }
  })
}

test "a core that gets nothing has no rows, and the others keep their numbers" with scenarios {
  input = "task imu core 3 cost 2 period 20\ntask driver cost 9 core 3 period 20\n"
    + "task ground cost 12 period 20\ncores 5\n"
  stdout = """
    3 tasks with a load of 115.0% on 5 cores, 0 split.

    core  task      offset  cost  deadline  period   load
       0  ground         0    12        20      20  60.0%
       0  (in all)                                  60.0%
       3  imu            0     2        20      20  10.0%
       3  driver         0     9        20      20  45.0%
       3  (in all)                                  55.0%

    3 cores are not needed.

    Timeline from 0 to 20, in steps of 1 (# work, m migration)

    core  task    0              5              10             15
       0  ground  ####################################........................
       3  imu     ######......................................................
       3  driver  ......###########################...........................

    core  work  migration  idle
       0    12          0     8
       3    11          0     9

    start    end  core  activity
        0     12     0  ground, job 0: work
        0      2     3  imu, job 0: work
        2     11     3  driver, job 0: work

    """
  with_tool(() => {
    expect run_command("--until 20 --runs", input: input) == CommandResult { stdout }
  })
}

test "a pinned task is its core's first row, even if a denser one joins it" with scenarios {
  input = "cores 2\ntask a cost 7 period 10\ntask b cost 6 period 10\n"
    + "task imu cost 1 period 10 core 1\n"
  stdout = """
    3 tasks with a load of 140.0% on 2 cores, 0 split.

    core  task      offset  cost  deadline  period   load
       0  a              0     7        10      10  70.0%
       0  (in all)                                  70.0%
       1  imu            0     1        10      10  10.0%
       1  b              0     6        10      10  60.0%
       1  (in all)                                  70.0%

    """
  with_tool(() => {
    expect run_command("--until 0", input: input) == CommandResult { stdout }
  })
}

test "a longer split may cross cores that have pinned tasks" with scenarios {
  input = "cores 3\nmigration 1\ntask a cost 15 period 20 core 2\ntask b cost 15 period 20\n"
    + "task c cost 15 period 20\ntask d cost 12 period 20 core 1\n"
  stdout = """
    4 tasks with a load of 285.0% on 3 cores, 1 split.

    core  task           offset  cost  deadline  period    load
       0  b                   0    15        20      20   75.0%
       0  c (piece 2)         8     5         5      20   25.0%
       0  (in all)                                       100.0%
       1  d                   0    12        20      20   60.0%
       1  c (first)           0     8         8      20   40.0%
       1  (in all)                                       100.0%
       2  a                   0    15        20      20   75.0%
       2  c (remainder)      13     4         7      20   20.0%
       2  (in all)                                        95.0%

    c runs for 8 on core 1, then moves to core 0 for 1 of migration and 4 more of work, then moves to core 2 for 1 of migration and 3 more of work.

    """
  with_tool(() => {
    expect run_command("--until 0 --pieces 3", input: input) == CommandResult { stdout }
  })
}

test "the second order begins with the pinned tasks too" with scenarios {
  input = "cores 3\nmigration 1\ntask a cost 6 period 10 core 0\ntask b cost 11 period 20\n"
    + "task c cost 22 period 40\ntask d cost 6 period 10\n"
  stdout = """
    4 tasks with a load of 230.0% on 3 cores, 1 split.

    core  task           offset  cost  deadline  period    load
       0  a                   0     6        10      10   60.0%
       0  d (first)           0     4         4      10   40.0%
       0  (in all)                                       100.0%
       1  c                   0    22        40      40   55.0%
       1  d (remainder)       4     3         6      10   30.0%
       1  (in all)                                        85.0%
       2  b                   0    11        20      20   55.0%
       2  (in all)                                        55.0%

    d runs for 4 on core 0, then moves to core 1 for 1 of migration and 2 more of work.

    """
  with_tool(() => {
    expect run_command("--until 0", input: input) == CommandResult { stdout }
  })
}

test "a task may be pinned to core 65535" with scenarios {
  input = "cores 65536\ntask a cost 1 period 10 core 65535\ntask b cost 2 period 10\n"
  stdout = """
    2 tasks with a load of 30.0% on 65,536 cores, 0 split.

     core  task      offset  cost  deadline  period   load
        0  b              0     2        10      10  20.0%
        0  (in all)                                  20.0%
    65535  a              0     1        10      10  10.0%
    65535  (in all)                                  10.0%

    65,534 cores are not needed.

    """
  with_tool(() => {
    expect run_command("--until 0", input: input) == CommandResult { stdout }
  })
}

test "pinned tasks aren't moved to make room for another" with scenarios {
  input = "cores 2\nmigration 2\ntask a cost 3 period 10 core 0\ntask b cost 3 period 10 core 1\n"
    + "task c cost 9 period 10\n"
  with_tool(() => {
    expect run_command("--until 0", input: input)
      == no_room("c", "3 tasks with a load of 150.0% on 2 cores")
  })
}

test "there's no plan unless a core's pinned tasks are shown to fit together" with scenarios {
  clash = "task a cost 6 period 10 core 0\ntask b cost 7 period 10 core 0\n"
  tight = "cores 2\ntask a cost 5 period 10 deadline 9 core 1\ntask b cost 6 period 12 core 1\n"
  with_tool(() => {
    expect run_command("", input: clash + "cores 2") == refusal(
      1,
      "no plan found: there's no room for b, which is pinned to core 0 "
        + "(2 tasks with a load of 130.0% on 2 cores)",
    )
    expect run_command("", input: clash + "cores 1")
      == too_much("2 tasks with a load of 130.0% on 1 core")
    expect run_command("", input: tight).exit_code == 0
    expect run_command("--effort 1", input: tight) == gave_up("b")
  })
}

test "pinned tasks can clash over their deadlines alone" with scenarios {
  input = "cores 3\ntask a cost 3 period 10 deadline 4 core 1\n"
    + "task b cost 3 period 10 deadline 5 core 1\n"
  with_tool(() => {
    expect run_command("--until 0", input: input) == refusal(
      1,
      "no plan found: there's no room for b, which is pinned to core 1 "
        + "(2 tasks with a load of 60.0% on 3 cores)",
    )
  })
}

// Finding no plan

test "no plan exits with 1, and an undecided test with 3" with scenarios {
  with_tool(() => {
    expect run_command("", input: "cores 1\ntask a cost 2 period 3\ntask b cost 1 period 2")
      == too_much("2 tasks with a load of 116.7% on 1 core")
    early = "cores 1\ntask a cost 2 period 3 deadline 2\ntask b cost 1 period 4 deadline 2"
    expect run_command("", input: early) == no_room("b", "2 tasks with a load of 91.7% on 1 core")

    tight = "cores 1\ntask a cost 5 period 10 deadline 9\ntask b cost 6 period 12"
    expect run_command("", input: tight).exit_code == 0
    expect run_command("--effort 1", input: tight) == gave_up("b")
  })
}

test "no room names the task at which the first order stopped with the highest limit"
    with scenarios {
  input = "cores 3\ntask a cost 7 period 20\ntask b cost 16 period 20\n"
    + "task c cost 66 period 120 deadline 77 migration 2\ntask d cost 4 period 10\ntask e cost 54 period 60\n"
  summary = "5 tasks with a load of 300.0% on 3 cores"
  with_tool(() => {
    expect run_command("", input: input) == no_room("d", summary)
    expect run_command("--pieces 4", input: input) == no_room("a", summary)
  })
}

test "a try that gives up doesn't stop the later ones, and is reported if none finds a plan"
    with scenarios {
  first_gives_up =
    "cores 2\ntask a cost 16 period 20\ntask b cost 7 period 10\ntask c cost 16 period 40\n"
  second_gives_up = "cores 1\ntask a cost 9 period 12\ntask b cost 5 period 20 deadline 7\n"
  with_tool(() => {
    expect run_command("--effort 4", input: first_gives_up).stdout
      .contains("\nb runs for 6 on core 0")
    expect run_command("--effort 1 --pieces {each(2, 16)}", input: second_gives_up) == gave_up("a")
  })
}

test "it doesn't give up over a first piece whose remainder has nowhere to go" with scenarios {
  pair = "task a cost 5000000000 period 10000000000\ntask b cost 7000000000 period 10000000002\n"
  third = "task c cost 7000000000 period 10000000002\nmigration 2000000000\n"
  one_tick_late = "task a cost 3000000000 period 10000000000 deadline 9999999999\n"
    + "task b cost 7000000000 period 10000000002 deadline 9999999999\n"
  (input, summary) = each(
    ("{one_tick_late}cores 1", "2 tasks with a load of 100.0% on 1 core"),
    ("{pair}{third}cores 2", "3 tasks with a load of 190.0% on 2 cores"),
  )

  with_tool(() => {
    expect run_command("--effort 20000", input: input)
      == refusal(1, "no plan found: there's no room for a, whole or split ({summary})")
  })
}

const nearly_full = "cores 1\ntask a cost 5000000000 period 10000000000 deadline 9999999999\n"
  + "task b cost 5000000001 period 10000000002\n"

test "a load that's more than the cores is refused at any effort" with scenarios {
  options = each("", "--effort 0", "--effort 1000000000000000")
  overloaded = nearly_full + "task c cost 4 period 10\n"
  by_a_hair = "cores 2\ntask a cost 2 period 3\ntask b cost 2 period 3\n"
    + "task c cost 666666666666666667 period 1000000000000000000\n"
  with_tool(() => {
    expect run_command(options, input: overloaded)
      == too_much("3 tasks with a load of 140.0% on 1 core")
    expect run_command(options, input: by_a_hair)
      == too_much("3 tasks with a load of 200.0% on 2 cores")
    expect run_command(options, input: overloaded + "task d")
      == refusal(2, "line 5: the task needs a cost")
  })
}

test "a load that's exactly the cores is searched, and its migration isn't counted" with scenarios {
  thirds =
    "cores 2\nmigration 1\ntask a cost 2 period 3\ntask b cost 2 period 3\ntask c cost 2 period 3\n"
  with_tool(() => {
    expect run_command("", input: nearly_full) == gave_up("b")
    expect run_command("", input: thirds)
      == no_room("c", "3 tasks with a load of 200.0% on 2 cores")
  })
}
