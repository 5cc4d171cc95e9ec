// Why a layout's rows are the plan's pieces, core by core.
part of layout

// This row stands for the piece, if it's among the rows of the piece's core.
spec fn is_row_of(row: Int, piece: Piece, tasks: [Task], splits: [Split]) -> Bool {
  opaque

  if tasks.get(row) is some(task) {
    piece == Piece.whole(task, piece.core)
  } else {
    planner.split_pieces(splits).get(row - tasks.size) == piece
  }
}

proof fn splits_have_two_pieces(splits: [Split]) {
  spec all = planner.split_pieces(splits)
  claim all.size == 2 * splits.size
  claim every k, piece in all {
    piece == if k % 2 == 0 { splits[k / 2].first } else { splits[k / 2].remainder }
  }

  if splits.size > 0 { splits_have_two_pieces(splits[..splits.size - 1]) }
}

proof fn pieces_are_placed(plan: Plan, tasks: [Task]) {
  require plan.is_for(tasks)
  claim plan.pieces(tasks).size == plan.whole.size + 2 * plan.splits.size
  claim every piece in plan.pieces(tasks) {
    piece.core < plan.core_count and piece.is_well_formed()
  }

  splits_have_two_pieces(plan.splits)
}

spec fn count_on(all: [Piece], core: Int) -> Int { on_core(all, core).size }
spec fn count_before(all: [Piece], core: Int) -> Int { all.count(piece => piece.core < core) }

proof fn counts_add_up(all: [Piece], core: Int) {
  claim count_before(all, core + 1) == count_before(all, core) + count_on(all, core)
}

proof fn cores_are_apart(all: [Piece], done: Int, core: Int, later: Int) {
  require 0 <= done <= all.size, core < later
  claim count_before(all, core) + count_on(all[..done], core) <= count_before(all, later)

  counts_add_up(all, core)
}

// The rows from `start` on stand for these pieces.
spec fn are_rows_of(
  rows: [Size],
  start: Int,
  listed: [Piece],
  tasks: [Task],
  splits: [Split],
) -> Bool {
  opaque

  0 <= start
    and start + listed.size <= rows.size
    and every k, piece in listed { is_row_of(rows[start + k], piece, tasks, splits) }
}

// The first `done` pieces have their rows.
spec fn are_filled(
  rows: [Size],
  all: [Piece],
  done: Int,
  core_count: Int,
  tasks: [Task],
  splits: [Split],
) -> Bool {
  0 <= done <= all.size and every core in 0..core_count {
    are_rows_of(rows, count_before(all, core), on_core(all[..done], core), tasks, splits)
  }
}

proof fn fill_next(
  rows: [Size],
  all: [Piece],
  done: Int,
  core_count: Int,
  tasks: [Task],
  splits: [Split],
  at: Int,
  row: Size,
) {
  require are_filled(rows, all, done, core_count, tasks, splits),
    done < all.size,
    0 <= at < rows.size
  require at == count_before(all, all[done].core) + count_on(all[..done], all[done].core)
  require is_row_of(row, all[done], tasks, splits)
  claim are_filled(rows.with_item_at(at, row), all, done + 1, core_count, tasks, splits)

  spec own = all[done].core
  prove every core in 0..core_count {
    are_rows_of(
      rows.with_item_at(at, row),
      count_before(all, core),
      on_core(all[..done + 1], core),
      tasks,
      splits,
    )
  } by {
    if core < own { cores_are_apart(all, done, core, own) }
    if own < core { cores_are_apart(all, done + 1, own, core) }
  }
}
