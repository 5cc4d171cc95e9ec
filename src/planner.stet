// Decides which core runs each task. It packs whole tasks first, beginning with those that are
// pinned, and then splits the leftovers.
import ./bins { Bins, can_take, fits_nowhere }
import ./demand { Core, Load, passes }
import ./notebook { Notebook }
import ./orders { Order, is_order, pinned_first, tasks_at }
import ./pieces { Piece, PieceLimit, Split, loads_on }
import ./pins { Pin, Pins }
import ./plans { NoPlan, Plan, Whole, are_among, split_pieces, whole_pieces, whole_tasks }
import ./splitting { all_fit, find_split }
import ./total_load { is_too_much }
import ./workload { CoreCount, Task }

part proofs/planner

// The tasks need more time than the cores have, so nothing was searched.
pub data TooMuchLoad {}

// Why a try failed, and the tests that the next one in its order needn't repeat.
data FailedTry { stuck: NoPlan, notebook: Notebook }

// No demand test looks at more than `effort` checkpoints. It tries both orders with each limit on a
// task's pieces, up to `most_pieces`, and returns the first plan that it finds. Every pin has to be
// to one of the available cores.
pub fn plan(
  tasks: [Task],
  available: CoreCount,
  effort: Size,
  most_pieces: PieceLimit = 2,
  pins: Pins = Pins.new(),
) -> Plan {
  claim if succeeds { are_among(result.whole, tasks) }

  // Every core passes the demand test.
  claim if succeeds {
    every core in 0..result.core_count { passes(loads_on(result.pieces(tasks), core)) }
  }

  // A task that's split would fail the test on every core, even beside only the whole tasks.
  claim if succeeds {
    every split in result.splits {
      every core in 0..available {
        not passes(loads_on(whole_pieces(result.whole, tasks), core) + [split.task.load])
      }
    }
  }

  // Each task is there once, on cores that exist.
  claim if succeeds {
    is_permutation(tasks, whole_tasks(result.whole, tasks) + result.splits.map(split => split.task))
  }

  claim if succeeds {
    result.core_count <= available and result.stays_on_its_cores()
  }

  // A pinned task is whole, and on its core.
  claim if succeeds {
    every task in 0..tasks.size {
      if pins.core_of(task) is some(core) { result.whole.has(Whole { task, core }) }
    }
  }

  // No task has more pieces than it may.
  claim if succeeds {
    every split in result.splits { split.pieces.size <= most_pieces }
  }

  // It's the plan of the first try that finds one.
  spec first = first_found(tasks, pins, available, effort, most_pieces)
  claim if succeeds { first == result }
  claim if fails NoPlan { .. } { first is none }

  // It never gives up on a task, or blames one, when the tasks together are too much for the cores.
  claim if fails NoPlan { .. } { not is_too_much(tasks, available) }

  // It says that they're too much exactly when they are, and then it doesn't search.
  claim (fails TooMuchLoad {}) == is_too_much(tasks, available)
  claim if is_too_much(tasks, available) { try_plan never called }

  if total_load.exceeds(tasks, available) { fail TooMuchLoad {} }

  var refusal: NoPlan? = none, notebooks = Order.all.map(_ => Notebook.new())
  for limit in 2..most_pieces + 1 {
    invariant first_found(tasks, pins, available, effort, limit - 1) is none

    for done, order in Order.all {
      invariant every earlier in Order.all[..done] {
        found_by(tasks, pins, available, effort, limit, earlier) is none
      }

      // Each order's notebook is the one for its next try.
      invariant notebooks.size == Order.all.size,
        every index, other in Order.all {
          next = if index < done { limit + 1 } else { limit }
          identical(notebooks[index], notebook_for(tasks, pins, available, effort, next, other))
        }

      proof first_found_stays(tasks, pins, available, effort, limit, most_pieces)
      notebook = replace(edit notebooks[done], Notebook.new())
      return try_plan(tasks, pins, available, effort, limit, order, notebook) catch failed {
        stuck = failed.stuck
        notebooks[done] = take failed.notebook

        // The first try that gave up is the one to report, or else the last in the first order.
        has_given_up = refusal is some(earlier) and earlier.is_undecided
        if not has_given_up and (stuck.is_undecided or order is :densest_first) { refusal = stuck }
        continue
      }
    }
  }

  fail refusal else panic("there was a try")
}

// Allowing more pieces never loses or changes a plan.
pub proof fn more_pieces_keep_the_plan(
  tasks: [Task],
  pins: Pins,
  available: CoreCount,
  effort: Size,
  fewer: PieceLimit,
  more: PieceLimit,
) {
  require fewer <= more
  claim if plan(tasks, available, effort, fewer, pins) returns had {
    (if plan(tasks, available, effort, more, pins) returns found { found == had })
      and (if plan(tasks, available, effort, more, pins) fails _ { false })
  }

  first_found_stays(tasks, pins, available, effort, fewer, more)
}

// The plan of the first try that finds one, of those up to this limit.
pub spec fn first_found(
  tasks: [Task],
  pins: Pins,
  available: CoreCount,
  effort: Size,
  limit: Int,
) -> Plan? {
  require limit <= pieces.max_pieces
  decreases limit

  if limit < 2 { return none }
  first_found(tasks, pins, available, effort, limit - 1)
    else found_by(tasks, pins, available, effort, limit, :densest_first)
    else found_by(tasks, pins, available, effort, limit, :longest_period_first)
}

spec fn found_by(
  tasks: [Task],
  pins: Pins,
  available: CoreCount,
  effort: Size,
  limit: PieceLimit,
  order: Order,
) -> Plan? {
  notebook = notebook_for(tasks, pins, available, effort, limit, order)
  if try_plan(tasks, pins, available, effort, limit, order, notebook) returns found { return found }
  none
}

// What a try is handed by the one before it in its order.
spec fn notebook_for(
  tasks: [Task],
  pins: Pins,
  available: CoreCount,
  effort: Size,
  limit: Int,
  order: Order,
) -> Notebook {
  require limit <= pieces.max_pieces + 1
  decreases limit

  if limit <= 2 { return Notebook.new() }
  earlier = notebook_for(tasks, pins, available, effort, limit - 1, order)
  if try_plan(tasks, pins, available, effort, limit - 1, order, earlier) fails failed {
    return failed.notebook
  }

  earlier
}

fn try_plan(
  tasks: [Task],
  pins: Pins,
  available: CoreCount,
  effort: Size,
  limit: PieceLimit,
  order: Order,
  take notebook: Notebook,
) -> Plan {
  claim if succeeds {
    result.is_for(tasks)
      and every core in 0..result.core_count { passes(loads_on(result.pieces(tasks), core)) }
  }

  claim if succeeds {
    every split in result.splits {
      split.pieces.size <= limit and every core in 0..available {
        not passes(loads_on(whole_pieces(result.whole, tasks), core) + [split.task.load])
      }
    }
  }

  claim if succeeds {
    result.core_count <= available
      and is_permutation(
        tasks,
        whole_tasks(result.whole, tasks) + result.splits.map(split => split.task),
      )
  }

  claim if succeeds {
    every task in 0..tasks.size { keeps_pin(result.whole, pins, task) }
  }

  // An empty core can take any task, so only a pin can call for more cores than there are tasks.
  highest_pin = pins.highest() else -1
  core_count = min(available, max(tasks.size, highest_pin + 1))
  longest_period = tasks.max_by(task => task.load.period)?.load.period else 1
  var cores = Bins.new(core_count, longest_period, notebook)
  (whole, leftovers) = pack_whole(
    edit cores,
    tasks,
    pinned_first(order.positions(tasks), pins),
    effort,
    pins,
  ) catch stuck {
    fail FailedTry { stuck, notebook: cores.notebook }
  }

  // A task is only left over if none of the available cores was left out.
  prove leftovers.is_empty() or core_count == available

  splits = pack_split(edit cores, leftovers, effort, limit) catch stuck {
    fail FailedTry { stuck, notebook: cores.notebook }
  }

  // The cores only ever took loads that pass, and they now hold just the plan's pieces.
  prove hold(cores.cores, whole_pieces(whole, tasks) + split_pieces(splits))
  Plan { core_count: cores.cores.size, whole, splits }
}

// Returns the tasks that were placed, and those that no core can take.
pub fn pack_whole(
  edit cores: Bins,
  tasks: [Task],
  order: [Int],
  effort: Size,
  pins: Pins = Pins.new(),
) -> (List<Whole>, List<Task>) {
  proved require is_order(order, tasks), every core in cores.cores { core.loads.is_empty() }
  claim cores.cores.size == old cores.cores.size
  claim if succeeds {
    are_among(result.0, tasks) and is_permutation(tasks, whole_tasks(result.0, tasks) + result.1)
  }

  claim if succeeds {
    every placed in result.0 { placed.core < cores.cores.size }
  }

  claim if succeeds { hold(cores.cores, whole_pieces(result.0, tasks)) }
  claim if succeeds {
    every leftover in result.1 { fits_nowhere(cores.cores, leftover.load) }
  }

  claim if succeeds { result.1.is_empty() or cores.cores.size <= result.0.size }
  claim if succeeds {
    every position in order { keeps_pin(result.0, pins, position) }
  }

  var whole = List<Whole>(), leftovers = List<Task>()
  whole.reserve_exact(order.size)
  for done, position in order {
    invariant cores.cores.size == old cores.cores.size
    invariant every placed in whole { placed.core < cores.cores.size }
    invariant are_among(whole, tasks)
    invariant hold(cores.cores, whole_pieces(whole, tasks))
    invariant is_permutation(tasks_at(tasks, order[..done]), whole_tasks(whole, tasks) + leftovers)
    invariant every leftover in leftovers { fits_nowhere(cores.cores, leftover.load) }
    invariant cores.cores.sum(core => core.loads.size) == whole.size
    invariant leftovers.is_empty() or cores.cores.size <= whole.size
    invariant every earlier in order[..done] { keeps_pin(whole, pins, earlier) }

    if order.get(done + 4) is some(later) { tasks.prefetch(later) }
    task = tasks[position]
    if choose_core(edit cores, task, pins.core_of(position), effort) is some(core) {
      prove every leftover in leftovers {
        not passes(cores.cores[core].loads + [task.load] + [leftover.load])
      } by {
        demand.more_work_never_helps(cores.cores[core].loads, task.load, leftover.load)
      }

      cores.add(core, task.load)
      whole.push(Whole { task: position, core })
    } else if not cores.all_overloaded_by(task.load, effort) {
      // Some core may be able to take it whole, so it mustn't be split.
      fail NoPlan { task, is_undecided: true }
    } else {
      proof no_core_is_empty(cores.cores, task.load)
      leftovers.push(task)
    }
  }

  (whole, leftovers)
}

// Looks for a core to run the task whole. A pinned task can't go anywhere else or be left over, so
// the try fails unless its own core is shown to take it.
inline fn choose_core(edit cores: Bins, task: Task, pin: Pin?, effort: Size) -> Size? {
  claim cores.cores == old cores.cores
  claim if succeeds and result is some(found) { can_take(cores.cores, found, task.load) }
  claim if succeeds and pin is some(named) { result == named }

  // It only says that a pinned task has no room if its core would fail the demand test.
  claim if fails NoPlan { is_undecided: false, .. } {
    pin is some(named) and not can_take(cores.cores, named, task.load)
  }

  core = pin else return cores.first_fit(task.load, effort)
  if cores.is_shown_to_take(core, task.load, effort) { return core }
  fail NoPlan { task, pin, is_undecided: not cores.is_overloaded(core, task.load, effort) }
}

fn pack_split(edit cores: Bins, leftovers: [Task], effort: Size, limit: PieceLimit) -> List<Split> {
  claim if succeeds { result.map(split => split.task) == leftovers }
  claim cores.cores.size == old cores.cores.size
  claim if succeeds {
    every split in result {
      is_on_cores(split, cores.cores.size) and split.pieces.size <= limit
    }
  }

  claim if succeeds {
    every index, core in cores.cores {
      core.loads == (old cores.cores)[index].loads + loads_on(split_pieces(result), index)
    }
  }

  var splits = List<Split>()
  for task in leftovers {
    invariant cores.cores.size == old cores.cores.size
    invariant every index, core in cores.cores {
      core.loads == (old cores.cores)[index].loads + loads_on(split_pieces(splits), index)
    }

    split = find_split(edit cores, task, effort, limit)
    add_pieces(edit cores, split)
    splits.push(split)
  }

  splits
}

fn add_pieces(edit cores: Bins, split: Split) {
  proved require all_fit(cores.cores, split.pieces)
  claim cores.cores.size == old cores.cores.size
  claim every index, core in cores.cores {
    core.loads == (old cores.cores)[index].loads + loads_on(split.pieces, index)
  }

  for done, piece in split.pieces {
    invariant every index, core in cores.cores {
      core.loads == (old cores.cores)[index].loads + loads_on(split.pieces[..done], index)
    }

    cores.add(piece.core, piece.load)
  }
}
