// What the planner's steps promise each other.
part of planner

spec fn keeps_pin(whole: [Whole], pins: Pins, task: Size) -> Bool {
  core = pins.core_of(task) else return true
  whole.has(Whole { task, core })
}

spec fn is_on_cores(split: Split, count: Int) -> Bool {
  every piece in split.pieces { piece.core < count }
}

spec fn hold(cores: [Core], all: [Piece]) -> Bool {
  every index, core in cores { core.loads == loads_on(all, index) }
}

// So a task is only left over if every available core is in use.
proof fn no_core_is_empty(cores: [Core], load: Load) {
  require fits_nowhere(cores, load)
  claim cores.size <= cores.sum(core => core.loads.size)
}

proof fn first_found_stays(
  tasks: [Task],
  pins: Pins,
  available: CoreCount,
  effort: Size,
  fewer: Int,
  more: Int,
) {
  require fewer <= more <= pieces.max_pieces
  claim if first_found(tasks, pins, available, effort, fewer) is some(had) {
    first_found(tasks, pins, available, effort, more) == had
  }

  decreases more - fewer

  if fewer < more {
    first_found_stays(tasks, pins, available, effort, fewer, more - 1)
  }
}
