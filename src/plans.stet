// What the planner answers with, and the terms in which claims describe a plan.
import ./pieces { Piece, Split }
import ./pins { Pin }
import ./workload { Task }

// `task` is a position in the list of tasks.
pub data Whole { task: Size, core: Size }

// Every core from `core_count` on is idle.
pub data Plan { core_count: Size, whole: List<Whole>, splits: List<Split> }

// There's no room for the task, or else a demand test that might have found some was undecided. If
// it's pinned, only that core was tried.
pub data NoPlan { task: Task, pin: Pin? = none, is_undecided: Bool }

pub spec fn are_among(whole: [Whole], tasks: [Task]) -> Bool {
  every placed in whole { placed.task < tasks.size }
}

pub spec fn whole_tasks(whole: [Whole], tasks: [Task]) -> [Task] {
  require are_among(whole, tasks)

  whole.map(placed => tasks[placed.task])
}

pub spec fn whole_pieces(whole: [Whole], tasks: [Task]) -> [Piece] {
  require are_among(whole, tasks)

  whole.map(placed => Piece {
    name: tasks[placed.task].name,
    role: :whole,
    core: placed.core,
    offset: 0,
    migration: 0,
    load: tasks[placed.task].load,
  })
}

pub spec fn split_pieces(splits: [Split]) -> [Piece] { splits.flat_map(split => split.pieces) }

pub spec fn Plan.pieces(self, tasks: [Task]) -> [Piece] {
  require are_among(@whole, tasks)

  whole_pieces(@whole, tasks) + split_pieces(@splits)
}

pub spec fn Plan.stays_on_its_cores(self) -> Bool {
  @whole.all(placed => placed.core < @core_count)
    and @splits.all(split => split.pieces.all(piece => piece.core < @core_count))
}

pub spec fn Plan.is_for(self, tasks: [Task]) -> Bool {
  are_among(@whole, tasks) and @stays_on_its_cores()
}
