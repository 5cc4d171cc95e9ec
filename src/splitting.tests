import ./demand { Load }
import ./orders
import ./packing { pack_whole }
import ./plain
import ./plain_planner
import ./samples { load }

const effort = 10_000

test "the search finds a split whenever one exists, with the longest first piece" {
  var found = 0
  for seed in 0..600 {
    given = samples.crowded_workload(u64(seed))
    var cores = Bins.new(given.cores, samples.hyperperiod)
    (_, leftovers) =
      pack_whole(edit cores, given.tasks, List.filled_by(given.tasks.size, i => i), effort)
    for task in leftovers {
      rest = Rest.new(task, 2)
      handoff = Search { effort }.split(edit cores, rest).map(split => split.pieces[1].offset)
      expect handoff == plain.latest_handoff(cores.cores, task)
      expect no_room.is_certain(edit cores, rest, effort) == (handoff is none)
      if handoff is not none { found += 1 }
    }
  }

  expect found >= 30
}

test "it only gives up on a split that may exist, and only refuses one that doesn't" {
  var gave_up = 0, refused = 0
  for seed in 0..600 {
    given = samples.crowded_workload(u64(seed))
    var cores = Bins.new(given.cores, samples.hyperperiod)
    (_, leftovers) = pack_whole(edit cores, given.tasks, orders.densest_first(given.tasks), effort)
    task = leftovers.first() else continue
    for allowed in 0..8 {
      _ = find_split(edit cores, task, allowed, 2) catch e {
        if e.is_undecided {
          expect plain.has_open_split(cores.cores, task, allowed)
          gave_up += 1
        } else {
          expect plain.latest_handoff(cores.cores, task) is none
          refused += 1
        }
      }
    }
  }

  expect gave_up >= 30 and refused >= 30
}

test "the effort is raised for a split that needs a core's last tick" {
  var cores = Bins.new(2, 10_002)
  cores.add(0, load(5000, 10_000, 10_000))
  cores.add(1, load(9999, 10_002, 10_002))
  cores.add(1, load(1, 1, 10_002))  // This leaves no room for another urgent piece.
  task = samples.tasks([load(5002, 10_002, 10_002)])[0]
  expect find_split(edit cores, task, first_split_effort, 2) fails NoPlan { is_undecided: true, .. }
  expect find_split(edit cores, task, 1_000_000, 2).pieces[0].load.cost == 5000
}

// Checks that the quick search and the plain one find the same first piece beside `own`. Returns
// whether the shortcut found it.
fn is_found_by_shortcut(own: Load, period: Int, allowed: Size) -> Bool {
  var cores = Bins.new(2, demand.max_ticks)
  cores.add(0, own)
  cores.add(1, load(1, 1, period))  // This leaves room for a remainder, but not for a first piece.
  task = samples.tasks([load(period - 1, period, period)])[0]
  rest = Rest.new(task, 2)
  var alone = copy cores
  is_found = offers.longest(edit alone, rest, allowed) is not none

  expected = plain_planner.split_at_effort(cores.cores, rest, allowed)
  expect expected is not none and Search { effort: allowed }.split(edit cores, rest) == expected
  is_found
}

test "the split is the same whether the shortcut gets past its undecided tests or gives up" {
  own = load(50_000, 100_000, 100_000)
  undecided = each(7, 8, 9, 10)
  handoff = 50_000 - undecided
  allowed = plain.checkpoints_needed(
    samples.one_core([own]).cores[0],
    load(handoff, handoff, 100_001),
  ) else panic("it fits")
  expect is_found_by_shortcut(own, 100_001, allowed) == (undecided <= 8)
}

test "it's the same on a core that's just full enough for the shortcut, and on one that isn't" {
  own = load(1, demand.max_ticks, demand.max_ticks)
  period = Int(own.share()) + each(0, 1)
  expect is_found_by_shortcut(own, period, effort) == (period == own.share())
}

test "it's the same when the shortcut's bound falls too slowly" {
  expect not is_found_by_shortcut(
    load(250_331_635, 423_587_866, 500_663_271),
    2_588_833,
    100_000_000,
  )
}

test "what's left of a task keeps off its cores, and its next piece is longer than the migration" {
  var cores = Bins.new(4, 20)
  for core, cost in [10, 18, 17, 17] { cores.add(core, load(cost, 20, 20)) }
  for (migration, cost, expected) in [(1, 5, [0, 2, 1]), (2, 3, [0, 2, 3])] {
    rest =
      Rest.new(samples.tasks([load(cost, 20, 20)], migration)[0], 3).after(0, 1 + migration % 2)
    split = Search { effort }.split(edit cores, rest) else panic("it fits")
    expect split.pieces.map(piece => piece.core) == expected
    expect not no_room.is_certain(edit cores, rest, effort)
  }

  rest = Rest.new(samples.tasks([load(3, 20, 20)], migration: 3)[0], 3).after(0, 1)
  expect Search { effort }.split(edit cores, rest) is none
  expect no_room.is_certain(edit cores, rest, effort)
}

fn turns(split: Split) -> plain.Turns {
  split.pieces.map(piece => (Int(piece.core), Int(piece.load.cost)))
}

// Packs the whole tasks of a workload that leaves slivers, and returns its first leftover.
fn first_leftover(seed: Int) -> (Bins, Task)? {
  given = samples.slivered_workload(u64(seed))
  var cores = Bins.new(given.cores, samples.hyperperiod)
  (_, leftovers) = pack_whole(edit cores, given.tasks, orders.densest_first(given.tasks), effort)
  (cores, try leftovers.first())
}

test "a leftover gets the pieces that the rules give it, at every limit" {
  var longer = 0, refused = 0
  for seed in 0..200 {
    var (cores, task) = first_leftover(seed) else continue
    for limit in [2, 3, 4, 16] {
      expected = plain.split_by_the_rules(cores.cores, task, limit)
      split = find_split(edit cores, task, effort, limit) catch e {
        expect expected is none and not e.is_undecided
        refused += 1
        continue
      }

      expect turns(split) == expected
      longer += Int(split.pieces.size > 3)
    }
  }

  expect longer >= 30 and refused >= 30
}

test "at any effort, it only refuses a leftover that the rules can't split" {
  var gave_up = 0, refused = 0
  for seed in 0..200 {
    var (cores, task) = first_leftover(seed) else continue
    limit = [3, 4, 16][seed % 3]
    has_split = plain.split_by_the_rules(cores.cores, task, limit) is not none
    for allowed in 0..8 {
      _ = find_split(edit cores, task, allowed, limit) catch e {
        expect e.is_undecided or not has_split
        if e.is_undecided { gave_up += 1 } else { refused += 1 }
      }
    }
  }

  expect gave_up >= 30 and refused >= 30
}

test "a core that only may have the longest piece may be the one for the remainder" {
  var cores = cores_with([load(37, 40, 40), load(8, 9, 10), load(10, 20, 20)])
  cores.add(2, load(27, 60, 60))
  task = samples.tasks([load(17, 60, 60)])[0]
  expect turns(find_split(edit cores, task, effort, 3)) == [(0, 3), (2, 3), (1, 11)]
  expect find_split(edit cores, task, 1, 3) fails NoPlan { is_undecided: true, .. }
}

test "an urgent piece isn't taken back, even if its core was the one for the remainder" {
  var cores = cores_with([load(7, 10, 10), load(38, 40, 40), load(38, 40, 40)])
  task = samples.tasks([load(15, 40, 40)])[0]
  expect plain.passes(cores.cores[0].loads + [load(11, 36, 40)])
  expect plain.passes(cores.cores[1].loads + [load(2, 2, 40)])
  expect find_split(edit cores, task, effort, 16) fails NoPlan { is_undecided: false, .. }
}

fn cores_with(loads: [Load]) -> Bins {
  var cores = Bins.new(loads.size, demand.max_ticks)
  for core, own in loads { cores.add(core, own) }
  cores
}

test "the effort is raised for a longer split that needs each core's last tick" {
  var cores =
    cores_with([load(5000, 10_000, 10_000), load(7501, 10_002, 10_002), load(7501, 10_002, 10_002)])
  task = samples.tasks([load(10_002, 10_002, 10_002)])[0]
  expect find_split(edit cores, task, first_split_effort, 2) fails NoPlan {
    is_undecided: false,
    ..,
  }

  expect find_split(edit cores, task, first_split_effort, 3) fails NoPlan { is_undecided: true, .. }
  expect turns(find_split(edit cores, task, 1_000_000, 3)) == [(0, 5000), (1, 2501), (2, 2501)]
}

test "it doesn't give up over an urgent piece if the longest that may fit would leave too much" {
  var cores =
    cores_with([load(5000, 10_000, 10_000), load(7501, 10_002, 10_002), load(7502, 10_002, 10_002)])
  task = samples.tasks([load(10_002, 10_002, 10_002)])[0]
  expect find_split(edit cores, task, first_split_effort, each(3, 16)) fails NoPlan {
    is_undecided: false,
    ..,
  }
}

test "a split in two gets all of the effort, and is only passed over if it's still undecided" {
  var cores =
    cores_with([load(5000, 10_000, 10_000), load(7501, 10_002, 10_002), load(9002, 10_002, 10_002)])
  task = samples.tasks([load(7501, 10_002, 10_002)])[0]
  expect turns(find_split(edit cores, task, 1_000_000, 3)) == [(0, 5000), (1, 2501)]
  expect find_split(edit cores, task, first_split_effort, 2) fails NoPlan { is_undecided: true, .. }
  expect find_split(edit cores, task, first_split_effort, 3).pieces.size == 3
}
