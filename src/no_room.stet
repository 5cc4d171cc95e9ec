// Tells a task that has no room, even in two pieces, from one that more effort might place.
//
// The search for a split takes an undecided test as a no. This takes it as a yes, and sees whether
// that would be enough.
import ./demand { Core, passes }
import ./pieces { can_split, first_load, remainder_load }
import ./workload { Task }

spec fn takes_first(core: Core, task: Task, handoff: Int) -> Bool {
  1 <= handoff < task.load.cost and passes(core.loads + [first_load(task, handoff)])
}

spec fn takes_remainder(core: Core, task: Task, handoff: Int) -> Bool {
  can_split(task)
    and 1 <= handoff < task.load.cost
    and passes(core.loads + [remainder_load(task, handoff)])
}

// With some handoff, one core passes with the first piece and another with the remainder.
pub spec fn can_share(cores: [Core], task: Task) -> Bool {
  any handoff in 1..task.load.cost {
    any from in 0..cores.size {
      any to in 0..cores.size {
        from != to
          and takes_first(cores[from], task, handoff)
          and takes_remainder(cores[to], task, handoff)
      }
    }
  }
}

pub fn is_certain(cores: [Core], task: Task, effort: Size) -> Bool {
  claim if result { not can_share(cores, task) }

  if not can_split(task) { return true }

  // No first piece is longer than `longest` on the roomiest core, or than `second` on any other.
  var roomiest = 0, longest = 0, second = 0
  for index, core in cores {
    invariant 0 <= second <= longest < task.load.cost
    invariant every earlier in 0..index {
      takes_at_most(cores[earlier], task, if earlier == roomiest { longest } else { second })
    }

    bound = first_piece_bound(core, task, second, effort)
    if bound > longest {
      (roomiest, longest, second) = (index, bound, longest)
    } else {
      second = bound
    }
  }

  for index, core in cores {
    invariant every earlier in 0..index {
      needs_more_than(cores[earlier], task, if earlier == roomiest { second } else { longest })
    }

    handoff = if index == roomiest { second } else { longest }
    if handoff > 0 and not is_too_early(core, task, handoff, effort) { return false }
  }

  true
}

spec fn takes_at_most(core: Core, task: Task, bound: Int) -> Bool {
  every handoff in bound + 1..task.load.cost { not takes_first(core, task, handoff) }
}

spec fn needs_more_than(core: Core, task: Task, bound: Int) -> Bool {
  every handoff in 1..=bound { not takes_remainder(core, task, handoff) }
}

// It doesn't look for a bound below `at_least`.
fn first_piece_bound(core: Core, task: Task, at_least: Int, effort: Size) -> Int {
  proved require 0 <= at_least < task.load.cost
  claim at_least <= result < task.load.cost, takes_at_most(core, task, result)

  var possible = at_least, too_long: Int = task.load.cost
  while too_long - possible > 1 {
    // Only an overload lowers `too_long`, so an undecided test never loses a piece that fits.
    invariant at_least <= possible < too_long <= task.load.cost
    invariant takes_at_most(core, task, too_long - 1)

    // Most cores can't take even one more tick.
    middle = if possible == at_least { possible + 1 } else { possible + (too_long - possible) / 2 }
    if is_too_late(core, task, middle, effort) { too_long = middle } else { possible = middle }
  }

  possible
}

// Whether the handoff's first piece is shown to overload the core.
fn is_too_late(core: Core, task: Task, handoff: Int, effort: Size) -> Bool {
  proved require 1 <= handoff < task.load.cost
  claim if result { takes_at_most(core, task, handoff - 1) }

  piece = first_load(task, handoff)
  prove every later in handoff..task.load.cost {
    if takes_first(core, task, later) { passes(core.loads + [piece]) }
  } by {
    demand.trimmed_load_fits(core.loads, first_load(task, later), piece)
  }

  core.verdict_on(piece, effort) is :overloaded
}

// Whether the handoff's remainder is shown to overload the core.
fn is_too_early(core: Core, task: Task, handoff: Int, effort: Size) -> Bool {
  proved require can_split(task), 1 <= handoff < task.load.cost
  claim if result { needs_more_than(core, task, handoff) }

  piece = remainder_load(task, handoff)
  prove every earlier in 1..=handoff {
    if takes_remainder(core, task, earlier) { passes(core.loads + [piece]) }
  } by {
    demand.trimmed_load_fits(core.loads, remainder_load(task, earlier), piece)
  }

  core.verdict_on(piece, effort) is :overloaded
}
