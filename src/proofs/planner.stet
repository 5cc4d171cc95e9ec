// What the planner's steps promise each other.
part of planner

spec fn fits_nowhere(cores: [Core], load: Load) -> Bool {
  every core in cores { not passes(core.loads + [load]) }
}

spec fn holds_whole(cores: [Core], whole: [Whole]) -> Bool {
  every index, core in cores { core.loads == whole_loads(whole, index) }
}

spec fn is_packed(cores: [Core], tasks: [Task], whole: [Whole], leftovers: [Task]) -> Bool {
  holds_whole(cores, whole)
    and whole.all(placed => placed.core < cores.size)
    and leftovers.all(leftover => fits_nowhere(cores, leftover.load))
    and is_permutation(tasks, whole.map(placed => placed.task) + leftovers)
    and (leftovers.is_empty() or cores.size <= whole.size)
}

// So a task is only left over if every available core is in use.
proof fn no_core_is_empty(cores: [Core], load: Load) {
  require fits_nowhere(cores, load)
  claim cores.size <= cores.sum(core => core.loads.size)

  demand.passes_alone(load)
}

spec fn takes_first_piece(core: Core, task: Task, handoff: Int) -> Bool {
  1 <= handoff < task.load.cost
    and passes(core.loads + [Load { cost: handoff, deadline: handoff, period: task.load.period }])
}

spec fn is_sound(offer: Offer, cores: [Core], task: Task) -> Bool {
  offer.handoff == 0
    or (offer.core < cores.size and takes_first_piece(cores[offer.core], task, offer.handoff))
}

spec fn has_room_for(cores: [Core], piece: Piece) -> Bool {
  piece.core < cores.size and passes(cores[piece.core].loads + [piece.load])
}

spec fn split_fits(cores: [Core], split: Split) -> Bool {
  has_room_for(cores, split.first) and has_room_for(cores, split.remainder)
}
