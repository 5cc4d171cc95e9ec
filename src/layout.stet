// A plan in the order that it's printed: core by core, as far as the last that runs anything.
// An earlier core may run nothing, and then it has no rows.
import unicode
import ./columns
import ./demand { passes }
import ./pieces { Piece, Split, loads_on, on_core }
import ./plans { Plan }
import ./simulation { Simulation, Time }
import ./timeline
import ./workload { Task, Workload }

part proofs/layout

// A core's rows run from its start to the next core's. A row is a whole task's position, or else
// counts on from the last task through `split_pieces`.
pub type Layout {
  pub readonly given: Workload,
  pub readonly splits: List<Split>,
  pub readonly label_width: Int,
  split_pieces: List<Piece>,
  starts: List<Size>,
  rows: List<Size>,
  pub readonly pieces: ProofOnly<List<Piece>>,
}
  // Every piece is on one of these cores, and each of those passes the demand test.
  claim every piece in @pieces { piece.core < @starts.size - 1 and piece.is_well_formed() }
  claim every core in 0..@starts.size - 1 { passes(loads_on(@pieces, core)) }

  claim @starts.size >= 1, every core, start in @starts { start == count_before(@pieces, core) }
  claim are_filled(@rows, @pieces, @pieces.size, @starts.size - 1, @given.tasks, @split_pieces)

// The cores from `first` up to `end`.
pub data Cores { first: Size, end: Size, row_count: Size }

pub fn Layout.new(take given: Workload, take plan: Plan) -> Layout {
  proved require plan.is_for(given.tasks)
  proved require every core in 0..plan.core_count {
    passes(loads_on(plan.pieces(given.tasks), core))
  }

  claim result.pieces == (old plan).pieces(old given.tasks)
  claim result.splits == old plan.splits, result.given == old given
  claim result.core_count() <= old plan.core_count

  all: ProofOnly<List<Piece>> = proof_only(plan.pieces(given.tasks))
  proof pieces_are_placed(plan, given.tasks)
  split_pieces = plan.splits.flat_map(split => split.pieces)
  var starts = first_rows(plan, given.tasks, split_pieces)
  rows = fill_rows(edit starts, plan, given.tasks, split_pieces)
  prove every core in 0..starts.size {
    every later in core..starts.size { starts[core] <= starts[later] }
  }

  starts.truncate(starts.partition_point(start => start < rows.size) + 1)
  prove count_before(all, starts.size - 1) == all.size
  var label_width = given.names.widest
  for piece in split_pieces {
    if piece.role is not :remainder { continue }  // No other suffix is as long.
    label_width = max(label_width, unicode.display_width(piece.label(given.names)))
  }

  Layout { given, splits: take plan.splits, label_width, split_pieces, starts, rows, pieces: all }
}

// Returns where each core's rows start, in the entry after its own.
fn first_rows(plan: Plan, tasks: [Task], split_pieces: [Piece]) -> List<Size> {
  proved require plan.is_for(tasks), split_pieces == plans.split_pieces(plan.splits)
  spec all = plan.pieces(tasks)
  claim result.size == plan.core_count + 2
  claim every entry, start in result { start == count_before(all, entry - 1) }

  proof pieces_are_placed(plan, tasks)
  var starts = List<Size>.filled(plan.core_count + 2, 0), row_count = 0
  for done in 0..plan.whole.size + split_pieces.size {
    invariant every entry, count in starts { count == count_on(all[..done], entry - 1) }

    starts[placement(plan, tasks, split_pieces, done).core + 1] += 1
  }

  for entry in 0..starts.size {
    invariant row_count == count_before(all, entry - 1)

    proof counts_add_up(all, entry - 1)
    (starts[entry], row_count) = (row_count, row_count + starts[entry])
  }

  starts
}

// Filling a core's rows moves the entry after its own on to where the next core starts.
fn fill_rows(edit starts: [Size], plan: Plan, tasks: [Task], split_pieces: [Piece]) -> List<Size> {
  proved require plan.is_for(tasks), starts.size == plan.core_count + 2
  proved require split_pieces == plans.split_pieces(plan.splits)
  spec all = plan.pieces(tasks)
  proved require every entry, start in starts { start == count_before(all, entry - 1) }
  claim every core, start in starts { start == count_before(all, core) }
  claim result.size == all.size,
    are_filled(result, all, all.size, plan.core_count, tasks, split_pieces)

  proof pieces_are_placed(plan, tasks)
  var rows = List<Size>.filled(plan.whole.size + split_pieces.size, 0)
  for done in 0..rows.size {
    invariant are_filled(rows, all, done, plan.core_count, tasks, split_pieces)
    invariant every entry, start in starts {
      start == count_before(all, entry - 1) + count_on(all[..done], entry - 1)
    }

    Placement { core, row } = placement(plan, tasks, split_pieces, done)
    proof cores_are_apart(all, done + 1, core, core + 1)
    proof fill_next(rows, all, done, plan.core_count, tasks, split_pieces, starts[core + 1], row)
    rows[starts[core + 1]] = row
    starts[core + 1] += 1
  }

  rows
}

data Placement { core: Size, row: Size }

// The pieces are numbered through the whole tasks, and then through the splits.
inline fn placement(plan: Plan, tasks: [Task], split_pieces: [Piece], number: Size) -> Placement {
  proved require split_pieces == plans.split_pieces(plan.splits)
  proved require plan.is_for(tasks), number < plan.pieces(tasks).size
  spec piece = plan.pieces(tasks)[number]
  claim result.core == piece.core, is_row_of(result.row, piece, tasks, split_pieces)

  if plan.whole.get(number) is some(placed) {
    return Placement { core: placed.core, row: placed.task }
  }

  k = number - plan.whole.size
  Placement { core: split_pieces[k].core, row: tasks.size + k }
}

pub fn Layout.core_count(self) -> Size { @starts.size - 1 }
pub fn Layout.piece_count(self) -> Size { @rows.size }

pub fn Layout.is_used(self, core: Size) -> Bool {
  // So leaving out the cores that aren't used never hides a piece.
  claim result == not on_core(@pieces, core).is_empty()

  @starts[core] < @starts[core + 1]
}

pub fn Layout.used_core_count(self) -> Size {
  var count = 0
  for core in 0..@core_count() { count += Int(@is_used(core)) }
  count
}

// The width of the column of cores, in every table.
pub fn Layout.core_width(self) -> Int { columns.width("core", @core_count() - 1) }

pub fn Layout.pieces_on(self, core: Size) -> List<Piece> {
  // These are the plan's own pieces for the core, each with its task, offset, migration and load.
  claim core < @core_count(), result == on_core(@pieces, core)
  claim timeline.can_run(result)

  rows = @rows[@starts[core]..@starts[core + 1]]
  proof counts_add_up(@pieces, core)
  rows.map(row => @piece(row, core))
}

inline fn Layout.piece(self, row: Size, core: Size) -> Piece {
  claim every meant: Piece {
    if meant.core == core and is_row_of(row, meant, @given.tasks, @split_pieces) { result == meant }
  }

  if @given.tasks.get(row) is some(task) { return Piece.whole(task, core) }
  @split_pieces[row - @given.tasks.size]
}

pub fn Layout.simulate(self, core: Size, until: Time) -> Simulation {
  claim result.pieces == on_core(@pieces, core), result.now == 0, result.until == until

  Simulation.new(@pieces_on(core), until)
}

// Cuts the cores into parts, each of which but the last has at least this many rows.
pub fn Layout.parts(self, least_rows: Size) -> List<Cores> {
  // Each core is in one part, and they're in order.
  claim result.flat_map(part => range_list(part.first, part.end)) == range_list(0, @core_count())

  var parts = List<Cores>(), first = 0
  for core in 0..@core_count() {
    invariant 0 <= first <= core, core < @core_count() or first == core
    invariant parts.flat_map(part => range_list(part.first, part.end)) == range_list(0, first)

    end = core + 1
    row_count = @starts[end] - @starts[first]
    if row_count >= least_rows or end == @core_count() {
      parts.push(Cores { first, end, row_count })
      first = end
    }
  }

  parts
}

// Adds the piece's label, and pads it to a width in a terminal's columns.
pub fn Layout.add_label(self, edit text: List<u8>, piece: Piece, width: Int) {
  start = text.size
  text.extend(@given.names.spelling(piece.name))
  if piece.role is not :whole { text.extend(piece.role.suffix()) }
  used = if @given.names.is_ascii {
    text.size - start
  } else {
    unicode.display_width(text[start..].utf8_lossy())
  }

  columns.add_spaces(edit text, width - used)
}
