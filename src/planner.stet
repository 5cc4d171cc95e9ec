// Decides which core runs each task. It tries to pack the tasks in one order after another, and
// with more and more pieces, until a try finds a plan.
import ./bins { Bins }
import ./demand { passes }
import ./notebook { Notebook }
import ./orders { Order, pinned_first }
import ./packing { hold, keeps_pin, pack_split, pack_whole }
import ./pieces { PieceLimit, loads_on }
import ./pins { Pins }
import ./plans { NoPlan, Plan, Whole, are_among, split_pieces, whole_pieces, whole_tasks }
import ./total_load { is_too_much }
import ./workload { CoreCount, Task }

part proofs/planner

// The tasks need more time than the cores have, so nothing was searched.
pub data TooMuchLoad {}

// Why a try failed, and the tests that the next one in its order needn't repeat.
data FailedTry { stuck: NoPlan, notebook: Notebook }

// No demand test looks at more than `effort` checkpoints. It tries both orders with each limit on a
// task's pieces, up to `most_pieces`, and returns the first plan that it finds. Every pin has to be
// to one of the available cores.
pub fn plan(
  tasks: [Task],
  available: CoreCount,
  effort: Size,
  most_pieces: PieceLimit = 2,
  pins: Pins = Pins.new(),
) -> Plan {
  claim if succeeds { are_among(result.whole, tasks) }

  // Every core passes the demand test.
  claim if succeeds {
    every core in 0..result.core_count { passes(loads_on(result.pieces(tasks), core)) }
  }

  // A task that's split would fail the test on every core, even beside only the whole tasks.
  claim if succeeds {
    every split in result.splits {
      every core in 0..available {
        not passes(loads_on(whole_pieces(result.whole, tasks), core) + [split.task.load])
      }
    }
  }

  // Each task is there once, on cores that exist.
  claim if succeeds {
    is_permutation(tasks, whole_tasks(result.whole, tasks) + result.splits.map(split => split.task))
  }

  claim if succeeds {
    result.core_count <= available and result.stays_on_its_cores()
  }

  // A pinned task is whole, and on its core.
  claim if succeeds {
    every task in 0..tasks.size {
      if pins.core_of(task) is some(core) { result.whole.has(Whole { task, core }) }
    }
  }

  // No task has more pieces than it may.
  claim if succeeds {
    every split in result.splits { split.pieces.size <= most_pieces }
  }

  // It's the plan of the first try that finds one.
  spec first = first_found(tasks, pins, available, effort, most_pieces)
  claim if succeeds { first == result }
  claim if fails NoPlan { .. } { first is none }

  // It never gives up on a task, or blames one, when the tasks together are too much for the cores.
  claim if fails NoPlan { .. } { not is_too_much(tasks, available) }

  // It says that they're too much exactly when they are, and then it doesn't search.
  claim (fails TooMuchLoad {}) == is_too_much(tasks, available)
  claim if is_too_much(tasks, available) { try_plan never called }

  if total_load.exceeds(tasks, available) { fail TooMuchLoad {} }

  var refusal: NoPlan? = none, notebooks = Order.all.map(_ => Notebook.new())
  for limit in 2..most_pieces + 1 {
    invariant first_found(tasks, pins, available, effort, limit - 1) is none

    for done, order in Order.all {
      invariant every earlier in Order.all[..done] {
        found_by(tasks, pins, available, effort, limit, earlier) is none
      }

      // Each order's notebook is the one for its next try.
      invariant notebooks.size == Order.all.size,
        every index, other in Order.all {
          next = if index < done { limit + 1 } else { limit }
          identical(notebooks[index], notebook_for(tasks, pins, available, effort, next, other))
        }

      proof first_found_stays(tasks, pins, available, effort, limit, most_pieces)
      edit notebook = notebooks[done]
      return try_in_turn(tasks, pins, available, effort, limit, order, edit notebook) catch stuck {
        refusal = refusal_to_report(refusal, stuck, order)
        continue
      }
    }
  }

  fail refusal else panic("there was a try")
}

// The first try that gave up is the one to report, or else the last in the first order. `so_far` is
// the choice among the tries before this one.
fn refusal_to_report(so_far: NoPlan?, latest: NoPlan, order: Order) -> NoPlan {
  earlier = so_far else return latest
  if earlier.is_undecided { return earlier }
  if latest.is_undecided or order is :densest_first { latest } else { earlier }
}

// Hands a try its order's notebook, and if it fails, keeps what it noted for the next.
inline fn try_in_turn(
  tasks: [Task],
  pins: Pins,
  available: CoreCount,
  effort: Size,
  limit: PieceLimit,
  order: Order,
  edit notebook: Notebook,
) -> Plan {
  handed = replace(edit notebook, Notebook.new())
  try_plan(tasks, pins, available, effort, limit, order, handed) catch failed {
    notebook = take failed.notebook
    fail failed.stuck
  }
}

// Packs the tasks in one order, with one limit on their pieces.
fn try_plan(
  tasks: [Task],
  pins: Pins,
  available: CoreCount,
  effort: Size,
  limit: PieceLimit,
  order: Order,
  take notebook: Notebook,
) -> Plan {
  claim if succeeds {
    result.is_for(tasks)
      and every core in 0..result.core_count { passes(loads_on(result.pieces(tasks), core)) }
  }

  claim if succeeds {
    every split in result.splits {
      split.pieces.size <= limit and every core in 0..available {
        not passes(loads_on(whole_pieces(result.whole, tasks), core) + [split.task.load])
      }
    }
  }

  claim if succeeds {
    result.core_count <= available
      and is_permutation(
        tasks,
        whole_tasks(result.whole, tasks) + result.splits.map(split => split.task),
      )
  }

  claim if succeeds {
    every task in 0..tasks.size { keeps_pin(result.whole, pins, task) }
  }

  // An empty core can take any task, so only a pin can call for more cores than there are tasks.
  highest_pin = pins.highest() else -1
  core_count = min(available, max(tasks.size, highest_pin + 1))
  longest_period = tasks.max_by(task => task.load.period)?.load.period else 1
  var cores = Bins.new(core_count, longest_period, notebook)
  (whole, leftovers) = pack_whole(
    edit cores,
    tasks,
    pinned_first(order.positions(tasks), pins),
    effort,
    pins,
  ) catch stuck {
    fail FailedTry { stuck, notebook: cores.notebook }
  }

  // A task is only left over if none of the available cores was left out.
  prove leftovers.is_empty() or core_count == available

  splits = pack_split(edit cores, leftovers, effort, limit) catch stuck {
    fail FailedTry { stuck, notebook: cores.notebook }
  }

  // The cores only ever took loads that pass, and they now hold just the plan's pieces.
  prove hold(cores.cores, whole_pieces(whole, tasks) + split_pieces(splits))
  Plan { core_count: cores.cores.size, whole, splits }
}
