// Puts the tasks on the cores in a given order: first those that fit whole, and then the leftovers,
// in pieces.
import ./bins { Bins, can_take, fits_nowhere }
import ./demand { Core, Load, passes }
import ./orders { is_order, tasks_at }
import ./pieces { Piece, PieceLimit, Split, loads_on }
import ./pins { Pin, Pins }
import ./plans { NoPlan, Whole, are_among, split_pieces, whole_pieces, whole_tasks }
import ./splitting { all_fit, find_split }
import ./workload { Task }

part proofs/packing

// Returns the tasks that were placed, and those that no core can take.
pub fn pack_whole(
  edit cores: Bins,
  tasks: [Task],
  order: [Int],
  effort: Size,
  pins: Pins = Pins.new(),
) -> (List<Whole>, List<Task>) {
  proved require is_order(order, tasks), every core in cores.cores { core.loads.is_empty() }
  claim cores.cores.size == old cores.cores.size
  claim if succeeds {
    are_among(result.0, tasks) and is_permutation(tasks, whole_tasks(result.0, tasks) + result.1)
  }

  claim if succeeds {
    every placed in result.0 { placed.core < cores.cores.size }
  }

  claim if succeeds { hold(cores.cores, whole_pieces(result.0, tasks)) }
  claim if succeeds {
    every leftover in result.1 { fits_nowhere(cores.cores, leftover.load) }
  }

  claim if succeeds { result.1.is_empty() or cores.cores.size <= result.0.size }
  claim if succeeds {
    every position in order { keeps_pin(result.0, pins, position) }
  }

  var whole = List<Whole>(), leftovers = List<Task>()
  whole.reserve_exact(order.size)
  for done, position in order {
    invariant cores.cores.size == old cores.cores.size
    invariant every placed in whole { placed.core < cores.cores.size }
    invariant are_among(whole, tasks)
    invariant hold(cores.cores, whole_pieces(whole, tasks))
    invariant is_permutation(tasks_at(tasks, order[..done]), whole_tasks(whole, tasks) + leftovers)
    invariant every leftover in leftovers { fits_nowhere(cores.cores, leftover.load) }
    invariant cores.cores.sum(core => core.loads.size) == whole.size
    invariant leftovers.is_empty() or cores.cores.size <= whole.size
    invariant every earlier in order[..done] { keeps_pin(whole, pins, earlier) }

    if order.get(done + 4) is some(later) { tasks.prefetch(later) }
    task = tasks[position]
    if choose_core(edit cores, task, pins.core_of(position), effort) is some(core) {
      prove every leftover in leftovers {
        not passes(cores.cores[core].loads + [task.load] + [leftover.load])
      } by {
        demand.more_work_never_helps(cores.cores[core].loads, task.load, leftover.load)
      }

      cores.add(core, task.load)
      whole.push(Whole { task: position, core })
    } else if not cores.all_overloaded_by(task.load, effort) {
      // Some core may be able to take it whole, so it mustn't be split.
      fail NoPlan { task, is_undecided: true }
    } else {
      proof no_core_is_empty(cores.cores, task.load)
      leftovers.push(task)
    }
  }

  (whole, leftovers)
}

// Looks for a core to run the task whole. A pinned task can't go anywhere else or be left over, so
// the try fails unless its own core is shown to take it.
inline fn choose_core(edit cores: Bins, task: Task, pin: Pin?, effort: Size) -> Size? {
  claim cores.cores == old cores.cores
  claim if succeeds and result is some(found) { can_take(cores.cores, found, task.load) }
  claim if succeeds and pin is some(named) { result == named }

  // It only says that a pinned task has no room if its core would fail the demand test.
  claim if fails NoPlan { is_undecided: false, .. } {
    pin is some(named) and not can_take(cores.cores, named, task.load)
  }

  core = pin else return cores.first_fit(task.load, effort)
  if cores.is_shown_to_take(core, task.load, effort) { return core }
  fail NoPlan { task, pin, is_undecided: not cores.is_overloaded(core, task.load, effort) }
}

pub fn pack_split(
  edit cores: Bins,
  leftovers: [Task],
  effort: Size,
  limit: PieceLimit,
) -> List<Split> {
  claim if succeeds { result.map(split => split.task) == leftovers }
  claim cores.cores.size == old cores.cores.size
  claim if succeeds {
    every split in result {
      is_on_cores(split, cores.cores.size) and split.pieces.size <= limit
    }
  }

  claim if succeeds {
    every index, core in cores.cores {
      core.loads == (old cores.cores)[index].loads + loads_on(split_pieces(result), index)
    }
  }

  var splits = List<Split>()
  for task in leftovers {
    invariant every index, core in cores.cores {
      core.loads == (old cores.cores)[index].loads + loads_on(split_pieces(splits), index)
    }

    split = find_split(edit cores, task, effort, limit)
    add_pieces(edit cores, split)
    splits.push(split)
  }

  splits
}

fn add_pieces(edit cores: Bins, split: Split) {
  proved require all_fit(cores.cores, split.pieces)
  claim cores.cores.size == old cores.cores.size
  claim every index, core in cores.cores {
    core.loads == (old cores.cores)[index].loads + loads_on(split.pieces, index)
  }

  for done, piece in split.pieces {
    invariant every index, core in cores.cores {
      core.loads == (old cores.cores)[index].loads + loads_on(split.pieces[..done], index)
    }

    cores.add(piece.core, piece.load)
  }
}
