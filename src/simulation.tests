import ./layout { Layout }
import ./planner
import ./samples { load }
import ./workload

// What a core does in one tick: the piece, its job and the activity, or none if it's idle.
type Tick = (Size, Int, Activity)?

fn ticks(on_core: [Piece], until: Time) -> List<Tick> {
  var all = List.filled_by(until, _ => idle())
  for run in Simulation.new(on_core, until) {
    expect run.start < run.end
    for now in run.start..run.end {
      expect all[now] is none
      all[now] = (run.piece, run.job, run.activity)
    }
  }

  all
}

fn idle() -> Tick { none }

// Chooses again in every tick.
fn plain_ticks(on_core: [Piece], until: Time) -> List<Tick> {
  var left = List.filled(on_core.size, 0), all = List<Tick>()
  for now in 0..until {
    var waiting = List<(Int, Int, Size)>()
    for index, piece in on_core {
      if now < piece.offset { continue }
      release = now - (now - piece.offset) % piece.load.period
      if release == now { left[index] = piece.load.cost }
      if left[index] > 0 {
        waiting.push((release + piece.load.deadline, release, index))
      }
    }

    (_, _, chosen) = waiting.min() else {
      all.push(none)
      continue
    }

    piece = on_core[chosen]
    is_migrating = piece.load.cost - left[chosen] < piece.migration
    activity: Activity = if is_migrating { :migration } else { :work }
    all.push((chosen, (now - piece.offset) / piece.load.period, activity))
    left[chosen] -= 1
  }

  all
}

// Checks what a task's author expects of its jobs, whatever pieces it was cut into.
fn expect_served(task: workload.Task, cores: [List<Piece>], timelines: [List<Tick>]) {
  moves = cores.sum(on_core => on_core.count(piece => piece.name == task.name)) - 1
  for release in 0..samples.hyperperiod by task.load.period {
    var work = 0, migration = 0
    for now in release..release + task.load.deadline {
      var running = 0
      for core, timeline in timelines {
        (piece, _, activity) = timeline[now] else continue
        if cores[core][piece].name != task.name { continue }
        running += 1
        if activity is :work { work += 1 } else { migration += 1 }
      }

      expect running <= 1
    }

    expect work == task.load.cost
    expect migration == moves * task.migration
  }
}

test "it matches a tick-by-tick simulation, and every job is served on one core at a time" {
  is_slivered = each(false, true)
  var splits = 0
  for seed in 0..300 {
    given = if is_slivered {
      samples.slivered_workload(u64(seed))
    } else {
      samples.crowded_workload(u64(seed))
    }

    plan = planner.plan(given.tasks, given.cores, 10_000, 16) catch _ { continue }
    cores = samples.pieces_by_core(Layout.new(given, plan))
    until = samples.hyperperiod + seed % 7
    timelines = cores.map(on_core => ticks(on_core, until))
    expect timelines == cores.map(on_core => plain_ticks(on_core, until))
    for task in given.tasks { expect_served(task, cores, timelines) }
    splits += plan.splits.count(split => split.pieces.size > 2 or not is_slivered)
  }

  expect splits >= 15
}

fn whole_pieces(loads: [demand.Load]) -> List<Piece> {
  samples.tasks(loads).map(task => Piece.whole(task, 0))
}

test "a release that doesn't preempt the running job doesn't break its run" {
  on_core = whole_pieces([load(1, 4, 4), load(5, 7, 20)])
  expect Simulation.new(on_core, 9).map(run => (run.start, run.end, run.piece))
    == [(0, 1, 0), (1, 6, 1), (6, 7, 0), (8, 9, 0)]
}

test "the largest times take no longer, and nothing runs on an empty core or in no time" {
  on_core = whole_pieces([load(max_ticks, max_ticks, max_ticks)])
  expect Simulation.new(on_core, max_ticks).map(run => run.end) == [max_ticks]
  expect Simulation.new(on_core, 0).count() == 0
  expect Simulation.new([], 10).count() == 0
}

test "starting at a quiet time changes none of the later runs, nor the totals" {
  var skipped = 0
  for seed in 0..100 {
    plan = samples.any_layout(u64(seed), [1]) else continue
    for on_core in samples.pieces_by_core(plan) {
      until = 500 + seed
      start = quiet_time(on_core, until - seed % 3)
      var whole = Simulation.new(on_core, until), rest = Simulation.new(on_core, until, start)
      while whole.next() is some(run) {
        if run.end > start { expect rest.next() == run }
      }

      expect rest.next() is none and rest.totals() == whole.totals()
      if start > 300 { skipped += 1 }
    }
  }

  expect skipped >= 100
}

test "ties go the same way whether or not the times leave room for a slot in a key" {
  on_core =
    whole_pieces([load(1, 4, 4), load(2, 8, 8), load(1, 4, 4), load(1, 8, 8), load(1, 8, 8)])
  unit = (1 << 54) + each(-1, 0)  // The latest time is 32 units, and a slot takes 3 of the 62 bits.
  scaled = whole_pieces(on_core.map(piece => {
    load(piece.load.cost * unit, piece.load.deadline * unit, piece.load.period * unit)
  }))

  expect Simulation.new(scaled, 24 * unit).map(run => (run.start, run.end, run.piece))
    == Simulation.new(on_core, 24).map(run => (run.start * unit, run.end * unit, run.piece))
}
