// Which try's plan the planner returns, and why allowing more pieces doesn't change it.
part of planner

// Allowing more pieces never loses or changes a plan.
pub proof fn more_pieces_keep_the_plan(
  tasks: [Task],
  pins: Pins,
  available: CoreCount,
  effort: Size,
  fewer: PieceLimit,
  more: PieceLimit,
) {
  require fewer <= more
  claim if plan(tasks, available, effort, fewer, pins) returns had {
    (if plan(tasks, available, effort, more, pins) returns found { found == had })
      and (if plan(tasks, available, effort, more, pins) fails _ { false })
  }

  first_found_stays(tasks, pins, available, effort, fewer, more)
}

// The plan of the first try that finds one, of those up to this limit.
pub spec fn first_found(
  tasks: [Task],
  pins: Pins,
  available: CoreCount,
  effort: Size,
  limit: Int,
) -> Plan? {
  require limit <= pieces.max_pieces
  decreases limit

  if limit < 2 { return none }
  first_found(tasks, pins, available, effort, limit - 1)
    else found_by(tasks, pins, available, effort, limit, :densest_first)
    else found_by(tasks, pins, available, effort, limit, :longest_period_first)
}

spec fn found_by(
  tasks: [Task],
  pins: Pins,
  available: CoreCount,
  effort: Size,
  limit: PieceLimit,
  order: Order,
) -> Plan? {
  notebook = notebook_for(tasks, pins, available, effort, limit, order)
  if try_plan(tasks, pins, available, effort, limit, order, notebook) returns found { return found }
  none
}

// What a try is handed by the one before it in its order.
spec fn notebook_for(
  tasks: [Task],
  pins: Pins,
  available: CoreCount,
  effort: Size,
  limit: Int,
  order: Order,
) -> Notebook {
  require limit <= pieces.max_pieces + 1
  decreases limit

  if limit <= 2 { return Notebook.new() }
  earlier = notebook_for(tasks, pins, available, effort, limit - 1, order)
  if try_plan(tasks, pins, available, effort, limit - 1, order, earlier) fails failed {
    return failed.notebook
  }

  earlier
}

proof fn first_found_stays(
  tasks: [Task],
  pins: Pins,
  available: CoreCount,
  effort: Size,
  fewer: Int,
  more: Int,
) {
  require fewer <= more <= pieces.max_pieces
  claim if first_found(tasks, pins, available, effort, fewer) is some(had) {
    first_found(tasks, pins, available, effort, more) == had
  }

  decreases more - fewer

  if fewer < more {
    first_found_stays(tasks, pins, available, effort, fewer, more - 1)
  }
}
