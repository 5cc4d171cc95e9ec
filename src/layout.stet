// A plan in the order that it's printed: core by core, as far as the last that runs anything.
import unicode
import ./columns
import ./pieces { Piece, Split }
import ./planner { Plan }
import ./workload { Workload }

// A core's rows run from its start to the next core's. A row is a whole task's position, or else
// counts on from the last task through the pieces of the splits.
pub type Layout {
  pub readonly given: Workload,
  pub readonly splits: List<Split>,
  pub readonly label_width: Int,
  starts: List<Size>,
  rows: List<Size>,
}

// The cores from `first` up to `end`.
pub data Cores { first: Size, end: Size, row_count: Size }

pub fn Layout.new(take given: Workload, take plan: Plan) -> Layout {
  var starts = List<Size>.filled(plan.core_count + 2, 0), row_count = 0
  each_row(plan, given.tasks.size, (core, _) => { starts[core + 1] += 1 })
  for edit start in starts { (start, row_count) = (row_count, row_count + start) }

  // Filling a core's rows moves the entry after its own on to where the next core starts.
  var rows = List<Size>.filled(row_count, 0)
  each_row(plan, given.tasks.size, (core, row) => {
    rows[starts[core + 1]] = row
    starts[core + 1] += 1
  })

  starts.truncate(starts.partition_point(start => start < row_count) + 1)
  var label_width = given.names.widest
  for split in plan.splits {
    label_width = max(label_width, unicode.display_width(split.remainder.label(given.names)))
  }

  Layout { given, splits: take plan.splits, label_width, starts, rows }
}

inline fn each_row(plan: Plan, task_count: Size, visit: fn(Size, Size)) {
  for placed in plan.whole { visit(placed.core, placed.task) }
  for index, split in plan.splits {
    visit(split.first.core, task_count + 2 * index)
    visit(split.remainder.core, task_count + 2 * index + 1)
  }
}

pub fn Layout.core_count(self) -> Size { @starts.size - 1 }

pub fn Layout.pieces_on(self, core: Size) -> List<Piece> {
  @rows[@starts[core]..@starts[core + 1]].map(row => {
    if @given.tasks.get(row) is some(task) { return Piece.whole(task, core) }
    piece = row - @given.tasks.size
    if piece % 2 == 0 { @splits[piece / 2].first } else { @splits[piece / 2].remainder }
  })
}

// Cuts the cores into parts, each of which but the last has at least this many rows.
pub fn Layout.parts(self, least_rows: Size) -> List<Cores> {
  var parts = List<Cores>(), first = 0
  for end in 1..=@core_count() {
    row_count = @starts[end] - @starts[first]
    if row_count >= least_rows or end == @core_count() {
      parts.push(Cores { first, end, row_count })
      first = end
    }
  }

  parts
}

// Adds the piece's label, and pads it to a width in a terminal's columns.
pub fn Layout.add_label(self, edit text: List<u8>, piece: Piece, width: Int) {
  start = text.size
  text.extend(@given.names.spelling(piece.name))
  if piece.role is not :whole { text.extend(piece.role.suffix) }
  used = if @given.names.is_ascii {
    text.size - start
  } else {
    unicode.display_width(text[start..].utf8_lossy())
  }

  columns.add_spaces(edit text, width - used)
}
