// What the packing's steps promise each other, and the planner.
part of packing

pub spec fn keeps_pin(whole: [Whole], pins: Pins, task: Size) -> Bool {
  core = pins.core_of(task) else return true
  whole.has(Whole { task, core })
}

pub spec fn is_on_cores(split: Split, count: Int) -> Bool {
  every piece in split.pieces { piece.core < count }
}

pub spec fn hold(cores: [Core], all: [Piece]) -> Bool {
  every index, core in cores { core.loads == loads_on(all, index) }
}

// So a task is only left over if every available core is in use.
proof fn no_core_is_empty(cores: [Core], load: Load) {
  require fits_nowhere(cores, load)
  claim cores.size <= cores.sum(core => core.loads.size)
}
