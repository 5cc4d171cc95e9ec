// Why a layout's rows are the plan's pieces, core by core.
part of layout

// This row stands for the piece, if it's among the rows of the piece's core.
spec fn is_row_of(row: Int, piece: Piece, tasks: [Task], split_pieces: [Piece]) -> Bool {
  opaque

  if tasks.get(row) is some(task) {
    piece == Piece.whole(task, piece.core)
  } else {
    split_pieces.get(row - tasks.size) == piece
  }
}

proof fn pieces_are_placed(plan: Plan, tasks: [Task]) {
  require plan.is_for(tasks)
  claim every piece in plan.pieces(tasks) {
    piece.core < plan.core_count and piece.is_well_formed()
  }
}

spec fn count_on(all: [Piece], core: Int) -> Int { on_core(all, core).size }
spec fn count_before(all: [Piece], core: Int) -> Int { all.count(piece => piece.core < core) }

proof fn counts_add_up(all: [Piece], core: Int) {
  claim count_before(all, core + 1) == count_before(all, core) + count_on(all, core)
}

proof fn cores_are_apart(all: [Piece], done: Int, core: Int, later: Int) {
  require 0 <= done <= all.size, core < later
  claim count_before(all, core) + count_on(all[..done], core) <= count_before(all, later)

  counts_add_up(all, core)
}

// The rows from `start` on stand for these pieces.
spec fn are_rows_of(
  rows: [Size],
  start: Int,
  listed: [Piece],
  tasks: [Task],
  split_pieces: [Piece],
) -> Bool {
  opaque

  0 <= start
    and start + listed.size <= rows.size
    and every k, piece in listed { is_row_of(rows[start + k], piece, tasks, split_pieces) }
}

// The first `done` pieces have their rows.
spec fn are_filled(
  rows: [Size],
  all: [Piece],
  done: Int,
  core_count: Int,
  tasks: [Task],
  split_pieces: [Piece],
) -> Bool {
  0 <= done <= all.size and every core in 0..core_count {
    are_rows_of(rows, count_before(all, core), on_core(all[..done], core), tasks, split_pieces)
  }
}

proof fn fill_next(
  rows: [Size],
  all: [Piece],
  done: Int,
  core_count: Int,
  tasks: [Task],
  split_pieces: [Piece],
  at: Int,
  row: Size,
) {
  require are_filled(rows, all, done, core_count, tasks, split_pieces),
    done < all.size,
    0 <= at < rows.size
  require at == count_before(all, all[done].core) + count_on(all[..done], all[done].core)
  require is_row_of(row, all[done], tasks, split_pieces)
  claim are_filled(rows.with_item_at(at, row), all, done + 1, core_count, tasks, split_pieces)

  spec own = all[done].core
  prove every core in 0..core_count {
    are_rows_of(
      rows.with_item_at(at, row),
      count_before(all, core),
      on_core(all[..done + 1], core),
      tasks,
      split_pieces,
    )
  } by {
    if core < own { cores_are_apart(all, done, core, own) }
    if own < core { cores_are_apart(all, done + 1, own, core) }
  }
}
