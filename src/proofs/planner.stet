// What the planner's steps promise each other.
part of planner

spec fn tasks_at(tasks: [Task], positions: [Int]) -> [Task] {
  require every position in positions { 0 <= position < tasks.size }

  positions.map(position => tasks[position])
}

spec fn is_order(order: [Int], tasks: [Task]) -> Bool {
  (every position in order { 0 <= position < tasks.size })
    and is_permutation(order, range_list(0, tasks.size))
    and is_permutation(tasks, tasks_at(tasks, order))
}

proof fn positions_are_order(order: [Int], tasks: [Task]) {
  require is_permutation(order, range_list(0, tasks.size))
  claim is_order(order, tasks)

  if tasks.first() is some(first) {
    permutation_map(order, range_list(0, tasks.size), position => tasks.get(position) else first)
    prove range_list(0, tasks.size).map(position => tasks.get(position) else first) == tasks
    prove order.map(position => tasks.get(position) else first) == tasks_at(tasks, order)
  }
}

spec fn keeps_pin(whole: [Whole], pins: Pins, task: Size) -> Bool {
  core = pins.core_of(task) else return true
  whole.has(Whole { task, core })
}

spec fn is_on_cores(split: Split, count: Int) -> Bool {
  every piece in split.pieces { piece.core < count }
}

spec fn hold(cores: [Core], all: [Piece]) -> Bool {
  every index, core in cores { core.loads == loads_on(all, index) }
}

spec fn all_fit(cores: [Core], all: [Piece]) -> Bool {
  every piece in all { can_take(cores, piece.core, piece.load) }
}

// The split is of the rest's task, and it fits if the pieces that were placed already do.
spec fn completes(split: Split, rest: Rest, cores: [Core]) -> Bool {
  split.task == rest.task
    and split.pieces.size <= rest.limit
    and (not all_fit(cores, rest.placed) or all_fit(cores, split.pieces))
}

// So a task is only left over if every available core is in use.
proof fn no_core_is_empty(cores: [Core], load: Load) {
  require fits_nowhere(cores, load)
  claim cores.size <= cores.sum(core => core.loads.size)
}

proof fn first_found_stays(
  tasks: [Task],
  pins: Pins,
  available: CoreCount,
  effort: Size,
  fewer: Int,
  more: Int,
) {
  require fewer <= more <= pieces.max_pieces
  claim if first_found(tasks, pins, available, effort, fewer) is some(had) {
    first_found(tasks, pins, available, effort, more) == had
  }

  decreases more - fewer

  if fewer < more {
    first_found_stays(tasks, pins, available, effort, fewer, more - 1)
  }
}
