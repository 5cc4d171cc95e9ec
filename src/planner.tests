import random
import ./demand { Load }
import ./layout { Layout }
import ./pieces { Piece }
import ./plain
import ./plain_planner
import ./samples { load }
import ./workload { Workload }

const effort = 10_000

fn names_by_core(found: Plan) -> List<Text> {
  all = Layout.new(samples.named(1, [load(1, 1, 1); 26]), found)
  samples.pieces_by_core(all)
    .map(pieces => pieces.map(piece => samples.letter(piece.name)).join(" "))
}

test "the densest task goes first, on the first core that can take it" {
  tasks = samples.tasks([load(3, 10, 10), load(5, 10, 10), load(7, 10, 10), load(5, 10, 10)])
  expect names_by_core(plan(tasks, 2, effort)) == ["c a", "b d"]
}

test "cores that aren't needed stay idle, however many there are" {
  tasks = samples.tasks([load(1, 2, 2), load(1, 2, 2)])
  expect names_by_core(plan(tasks, Int.max_value(), effort)) == ["a b"]
  expect names_by_core(plan([], 1, effort)).is_empty()
}

test "a task that has no room is named" {
  tasks = samples.tasks([load(6, 10, 20), load(7, 10, 20)])
  _ = plan(tasks, 1, effort) catch NoPlan(e) {
    expect samples.letter(e.task.name) == "a" and not e.is_undecided
    return
  }

  panic("there was a plan")
}

test "a load that's too much is refused without naming a task" {
  expect plan(
    samples.tasks([load(6, 10, 10), load(7, 10, 10)]),
    1,
    each(0, effort),
  ) fails TooMuchLoad {}
}

test "a core whose test is undecided is passed over" {
  tasks = samples.tasks([load(5, 9, 10), load(6, 12, 12)])
  expect names_by_core(plan(tasks, 2, effort)) == ["a b"]
  expect names_by_core(plan(tasks, 2, 1)) == ["a", "b"]
  expect plan(tasks, 1, 1) fails NoPlan { is_undecided: true, .. }
}

test "a leftover gets the longest first piece that fits, and its remainder pays for the migration" {
  tasks = samples.tasks([load(7, 10, 10), load(6, 10, 10), load(6, 10, 10)], migration: 1)
  found = plan(tasks, 2, effort)
  expect names_by_core(found) == ["a c", "b c"]
  expect found.splits[0].pieces[0] == Piece {
    name: tasks[2].name,
    role: :first,
    core: 1,
    offset: 0,
    migration: 0,
    load: load(4, 4, 10),
  }

  expect found.splits[0].pieces[1] == Piece {
    name: tasks[2].name,
    role: :remainder,
    core: 0,
    offset: 4,
    migration: 1,
    load: load(3, 6, 10),
  }
}

test "a migration can cost more than the cores or the deadline can spare" {
  loads = [load(7, 10, 10), load(6, 10, 10), load(6, 10, 10)]
  expect plan(samples.tasks(loads, each(2, 5, demand.max_ticks)), 2, effort) fails NoPlan {
    is_undecided: false,
    ..,
  }
}

test "a task isn't split while a core might still take it whole" {
  tasks = samples.tasks([load(7, 12, 12), load(5, 9, 10), load(6, 12, 12)])
  expect names_by_core(plan(tasks, 2, effort)) == ["a", "b c"]
  expect plan(tasks, 2, 2) fails NoPlan {
    task: Task { load: Load { cost: 6, .. }, .. },
    pin: none,
    is_undecided: true,
  }
}

test "the largest times can be split" {
  tenth = demand.max_ticks / 10
  big = load(6 * tenth, 10 * tenth, 10 * tenth)
  split = plan(samples.tasks([big, big, big], migration: 2 * tenth), 2, effort).splits[0]
  expect split.pieces.map(piece => piece.load.cost) == [4 * tenth, 4 * tenth]
}

// Checks the rules against the pieces that are printed and simulated.
fn expect_rules_kept(given: Workload, cores: [List<Piece>], limit: Int) {
  expect cores.all(on_core => plain.passes(on_core.map(piece => piece.load)))
  for core, on_core in cores { expect on_core.all(piece => piece.core == core) }
  for core, on_core in cores {
    first_rows = pinned_to(given, core).map(task => Piece.whole(task, core))
    expect on_core.first_items(first_rows.size) == first_rows
  }

  for position, task in given.tasks {
    own = cores.flat_map(on_core => on_core.filter(piece => piece.name == task.name))
    if given.pins.core_of(position) is some(core) { expect own.size == 1 and own[0].core == core }
    if own is [only] {
      expect only.load == task.load and only.offset == 0 and only.migration == 0
      continue
    }

    expect 2 <= own.size <= limit
    expect own.sum(piece => piece.load.cost) == task.load.cost + (own.size - 1) * task.migration
    expect Set.of(own.map(piece => piece.core)).size == own.size
    var now = 0
    for index, piece in own.sorted_by(piece => piece.offset) {
      expect piece.offset == now and piece.load.period == task.load.period
      expect piece.migration == if index == 0 { 0 } else { task.migration }
      expect piece.load.cost > piece.migration
      expect piece.load.deadline == piece.load.cost or index == own.size - 1
      now += piece.load.deadline
    }

    expect now == task.load.deadline
    for on_core in cores {
      others = on_core.filter(piece => piece.role is :whole).map(piece => piece.load)
      expect not plain.passes(others + [task.load])
    }
  }
}

test "a plan keeps the rules" {
  var splits = 0
  for seed in 0..600 {
    given = samples.crowded_workload(u64(seed))
    found = plan(given.tasks, given.cores, effort) catch NoPlan(e) {
      expect not e.is_undecided
      continue
    }

    cores = samples.pieces_by_core(Layout.new(given, found))
    expect cores.size <= given.cores
    expect_rules_kept(given, cores, 2)
    splits += found.splits.size
  }

  expect splits >= 30  // Otherwise the workloads have become too easy to show much.
}

test "a higher limit keeps the rules, and never loses or changes a plan" {
  var longer = 0
  for seed in 0..300 {
    given = samples.slivered_workload(u64(seed))
    allowed = if seed % 3 == 0 { seed % 7 } else { effort }
    var had: Plan? = none
    for limit in [2, 3, 4, 5, 16] {
      found = plan(given.tasks, given.cores, allowed, limit) catch _ {
        expect had is none
        continue
      }

      if had is none {
        expect_rules_kept(given, samples.pieces_by_core(Layout.new(given, found)), limit)
        longer += Int(limit > 2)
        had = found
      }

      expect had == found
    }
  }

  expect longer >= 30
}

type Outcome = planned(Plan) | refused(NoPlan) | too_much

fn outcome(planning: fn() -> Plan fails NoPlan | TooMuchLoad) -> Outcome {
  Outcome.planned(planning()) catch e {
    match e {
      NoPlan(stuck) => Outcome.refused(stuck)
      TooMuchLoad(_) => Outcome.too_much
    }
  }
}

fn expect_plain_outcome(given: Workload, allowed: Size, limit: PieceLimit) {
  expect outcome(() => plan(given.tasks, given.cores, allowed, limit, given.pins))
    == outcome(() => plain_planner.plan(given.tasks, given.cores, allowed, limit, given.pins))
}

test "it agrees with the plain planner, even where tests are undecided" (seed: u64) {
  var rng = random.new(seed)
  shortest = [5, 1000, 1_000_000, demand.max_ticks / 1000][rng.below(4)]
  allowed = [0, 3, 20, 200, 2000, 20_000][rng.below(6)]
  (count, per_core) = if rng.chance(0.8) { (rng.between(1, 40), 3) } else { (2, 40) }
  given = samples.unrelated_workload(edit rng, count, per_core, rng.between(92, 99), shortest)
  expect_plain_outcome(given, allowed, 2)
}

test "it agrees with the plain planner on longer splits too" (seed: u64) {
  var rng = random.new(seed)
  unit = [1, 100, 100_000, demand.max_ticks / 100][rng.below(4)]
  allowed = [0, 3, 20, 200, 2000, 5000][rng.below(6)]
  limit = [3, 4, 6, 16][rng.below(4)]
  var given = samples.slivered_workload(seed)
  for edit task in given.tasks {
    Load { cost, deadline, period } = task.load
    drift = rng.below(unit)  // This makes the periods unrelated, so that tests can be undecided.
    task.load = load(cost * unit, deadline * unit + drift, period * unit + drift)
    task.migration *= unit
  }

  expect_plain_outcome(given, allowed, limit)
}

test "it agrees with the plain planner on cores that are all but full, at every limit" (seed: u64) {
  set_time_limit(120s)
  var rng = random.new(seed)
  count = rng.between(3, 4)
  longest = [1_000_000, 1_000_000_000, 1 << 46][rng.below(3)]
  shares = List.filled_by(count * [4, 15][rng.below(2)], _ => rng.between(1000, 2000))
  millionths = count * (1_000_000 - [20, 200, 2000][rng.below(3)])
  given = samples.named(count, shares.map(share => {
    period = rng.between(longest / 30, longest)
    cost = Int(i128(period) * share * millionths / shares.sum() / 1_000_000)
    load(cost, period - rng.below((period - cost) / 4), period)
  }))

  allowed = [300, 1000, 2500][rng.below(3)]
  limit = rng.between(3, 4)
  expect_plain_outcome(given, allowed, limit)
}

// Each pair is a task's position, and its core.
fn pinned(pairs: [(Int, Int)]) -> Pins {
  var pins = Pins.new()
  for (position, core) in pairs { pins.set(position, core) }
  pins
}

fn pinned_to(given: Workload, core: Int) -> List<Task> {
  List
    .filled_by(given.tasks.size, position => position)
    .filter(position => given.pins.core_of(position) == core)
    .map(position => given.tasks[position])
}

test "pinned tasks come first on their core, as in the file, and others may join them" {
  tasks = samples.tasks([load(7, 10, 10), load(6, 10, 10), load(1, 10, 10), load(3, 10, 10)])
  expect names_by_core(plan(tasks, 2, effort, pins: pinned([(2, 0), (3, 0)]))) == ["c d b", "a"]
}

test "a pin may be to a higher core than there are tasks" {
  tasks = samples.tasks([load(1, 2, 2), load(1, 2, 2)])
  found = plan(tasks, each(4, Int.max_value()), effort, pins: pinned([(0, 3)]))
  expect names_by_core(found) == ["b", "", "", "a"]
}

test "a pinned task that its core can't take is neither moved nor split" {
  own = each(load(6, 10, 10), load(3, 5, 100))
  (tasks, pins) = (samples.tasks([own, own, own]), pinned([(0, 1), (1, 1), (2, 1)]))
  expect outcome(() => plan(tasks, 4, effort, each(2, 16), pins))
    == :refused(NoPlan { task: tasks[1], pin: 1, is_undecided: false })
}

test "it gives up on a pinned task whose test is undecided, though another core is free" {
  (tasks, pins) = (samples.tasks([load(5, 9, 10), load(6, 12, 12)]), pinned([(0, 0), (1, 0)]))
  expect names_by_core(plan(tasks, 2, effort, pins: pins)) == ["a b"]
  expect outcome(() => plan(tasks, 2, 1, pins: pins))
    == :refused(NoPlan { task: tasks[1], pin: 0, is_undecided: true })
}

test "a plan with pins keeps the rules, and a pinned task is only refused if its core's pins clash" {
  var splits = 0, clashes = 0
  for seed in 0..600 {
    var rng = random.new(u64(seed) + 1000)
    drawn = if seed % 2 == 0 {
      samples.crowded_workload(u64(seed))
    } else {
      samples.slivered_workload(u64(seed))
    }

    given = samples.with_pins(drawn, edit rng)
    if given.pins.is_empty() { continue }
    found = plan(given.tasks, given.cores, effort, 4, given.pins) catch e {
      if e is NoPlan(stuck) and stuck.pin is some(core) {
        expect not stuck.is_undecided
        expect not plain.passes(pinned_to(given, core).map(task => task.load))
        clashes += 1
      }

      continue
    }

    expect_rules_kept(given, samples.pieces_by_core(Layout.new(given, found)), 4)
    splits += found.splits.size
  }

  expect splits >= 30 and clashes >= 30
}

test "it agrees with the plain planner when some tasks are pinned" (seed: u64) {
  var rng = random.new(seed)
  shortest = [5, 1000, 1_000_000, demand.max_ticks / 1000][rng.below(4)]
  allowed = [0, 3, 20, 200, 2000][rng.below(5)]
  limit = rng.between(2, 4)
  drawn = match rng.below(4) {
    0 => samples.crowded_workload(seed)
    1 => samples.slivered_workload(seed)
    2 => samples.unrelated_workload(edit rng, 12, 3, 95, shortest)
    else => samples.unrelated_workload(edit rng, 2, 30, 95, shortest)
  }

  given = samples.with_pins(drawn, edit rng)
  expect_plain_outcome(given, allowed, limit)
}
