// The pieces that a task runs as: one if it's whole, and two or more if it's split.
import ./demand { Load, Ticks }
import ./names { Name, Names }
import ./workload { Overhead, Task }

pub const max_pieces = 16

// The most pieces that one task may have.
pub type PieceLimit = Int where 2 <= it <= max_pieces

// A piece in the middle has its number, counting from 1.
pub type Role = whole | first | middle(u8) | remainder

const middle_suffixes: List<Text> = List.filled_by(max_pieces, number => " (piece {number})")

pub fn Role.suffix(self) -> Str {
  match self {
    :whole => ""
    :first => " (first)"
    :middle(number) => middle_suffixes[number]
    :remainder => " (remainder)"
  }
}

// A piece is released `offset` after its task is, and its load's deadline counts from then. Its
// load's cost includes `migration`, which is spent first.
pub data Piece { name: Name, role: Role, core: Size, offset: Int, migration: Overhead, load: Load }

pub spec fn Piece.is_well_formed(self) -> Bool {
  @offset >= 0 and @migration < @load.cost and @offset + @load.deadline <= @load.period
}

pub spec fn on_core(all: [Piece], core: Int) -> [Piece] { all.filter(piece => piece.core == core) }
pub spec fn loads_of(all: [Piece]) -> [Load] { all.map(piece => piece.load) }
pub spec fn loads_on(all: [Piece], core: Int) -> [Load] { loads_of(on_core(all, core)) }

pub fn Piece.label(self, all: Names) -> Text { all.text(@name) + @role.suffix() }

pub fn Piece.whole(task: Task, core: Size) -> Piece {
  Piece { name: task.name, role: :whole, core, offset: 0, migration: 0, load: task.load }
}

pub type Split { pub readonly task: Task, pub readonly pieces: List<Piece> }
  claim 2 <= @pieces.size <= max_pieces

  // Each is labeled as this task's.
  claim every index, piece in @pieces {
    piece.name == @task.name
      and if index == @pieces.size - 1 {
        piece.role is :remainder
      } else {
        piece.is_urgent_piece(index)
      }
  }

  // They add up to the task's cost plus one overhead for each move, which the next piece pays.
  claim @pieces.sum(piece => piece.load.cost)
    == @task.load.cost + (@pieces.size - 1) * @task.migration
  claim pay_for_moves(@pieces, @task)

  // They're on different cores, and take turns between each job's release and its deadline.
  claim are_on_different_cores(@pieces)
  claim take_turns(@pieces, @task.load.period, @task.load.deadline)

// It's labeled by its place, and its deadline equals its cost.
pub spec fn Piece.is_urgent_piece(self, index: Int) -> Bool {
  @load.deadline == @load.cost
    and if index == 0 { @role is :first } else { @role is :middle(number) and number == index + 1 }
}

// Every piece but the first pays the overhead, and each has some of the task's own work.
pub spec fn pay_for_moves(all: [Piece], task: Task) -> Bool {
  every index, piece in all {
    piece.migration == (if index == 0 { 0 } else { task.migration })
      and piece.migration < piece.load.cost
  }
}

pub spec fn are_on_different_cores(all: [Piece]) -> Bool {
  every later in 0..all.size {
    every earlier in 0..later { all[earlier].core != all[later].core }
  }
}

pub spec fn Piece.turn_end(self) -> Int { @offset + @load.deadline }

// Each is released at the deadline of the one before, so that their turns run from 0 to `end`.
pub spec fn take_turns(all: [Piece], period: Int, end: Int) -> Bool {
  end == (if all.is_empty() { 0 } else { all[all.size - 1].turn_end() })
    and (every index, piece in all {
      piece.load.period == period
        and piece.offset == (if index == 0 { 0 } else { all[index - 1].turn_end() })
        and 0 <= piece.offset
        and piece.turn_end() <= end
    })
    and every later in 0..all.size {
      every earlier in 0..later { all[earlier].turn_end() <= all[later].offset }
    }
}

// Whether this job of the piece has been released, and its deadline hasn't come.
spec fn may_run(piece: Piece, job: Int, now: Int) -> Bool {
  release = piece.offset + job * piece.load.period
  release <= now < release + piece.load.deadline
}

// There's no moment at which two of the pieces may run, even for different jobs.
pub proof fn never_at_the_same_time(
  split: Split,
  earlier: Int,
  later: Int,
  job: Int,
  other_job: Int,
  now: Int,
) {
  require 0 <= earlier < later < split.pieces.size
  claim not (may_run(split.pieces[earlier], job, now)
    and may_run(split.pieces[later], other_job, now))
}

// What's left of a task, once it has been given some urgent pieces or none. `load` is what a last
// piece would have to run, with its migration.
pub type Rest {
  pub readonly task: Task,
  pub readonly limit: PieceLimit,
  pub readonly placed: List<Piece>,
  pub readonly load: Load,
}
  claim @placed.size < @limit
  claim every index, piece in @placed { piece.name == @task.name and piece.is_urgent_piece(index) }
  claim @placed.sum(piece => piece.load.cost) + @load.cost
    == @task.load.cost + @placed.size * @task.migration
  claim pay_for_moves(@placed, @task), @placed.is_empty() or @task.migration < @load.cost
  claim are_on_different_cores(@placed), @load.period == @task.load.period
  claim take_turns(@placed, @task.load.period, @task.load.deadline - @load.deadline)

pub fn Rest.new(task: Task, limit: PieceLimit) -> Rest {
  Rest { task, limit, placed: [], load: task.load }
}

pub fn Rest.cores(self) -> List<Size> { @placed.map(piece => piece.core) }
pub fn Rest.is_on(self, core: Int) -> Bool { @placed.any(piece => piece.core == core) }

// What the next piece pays before its work.
pub fn Rest.migration(self) -> Overhead {
  if @placed.is_empty() { 0 } else { @task.migration }
}

// A piece needs at least one tick of the task's own work.
pub fn Rest.shortest_piece(self) -> Int { @migration() + 1 }

// Whether the next piece could be this long, and leave some work for the one after.
pub fn Rest.can_hand_off(self, handoff: Int) -> Bool { @shortest_piece() <= handoff < @load.cost }

// Each piece needs some of the work, and the deadline has to leave time for the migration.
pub fn Rest.can_split(self) -> Bool {
  @placed.size + 2 <= @limit
    and @shortest_piece() < @load.cost
    and @load.cost + @task.migration <= @load.deadline
}

// Whether it could be split, and the limit would allow what's left to be split again.
pub fn Rest.may_split_twice(self) -> Bool { @can_split() and @placed.size + 3 <= @limit }

// An urgent piece's deadline equals its cost, so it runs at once, and always ends at the same
// point. That leaves all of the task's slack to the remainder.
pub fn Rest.urgent_load(self, handoff: Ticks) -> Load {
  require handoff < @load.cost

  Load { cost: handoff, deadline: handoff, period: @load.period }
}

pub fn Rest.remainder_load(self, handoff: Ticks) -> Load {
  require @can_split(), handoff < @load.cost

  Load {
    cost: @load.cost - handoff + @task.migration,
    deadline: @load.deadline - handoff,
    period: @load.period,
  }
}

// Runs an urgent piece on the core, and hands the task on after `handoff` ticks.
// allow(slow-guard): a task has only a few pieces
pub fn Rest.after(take self, core: Size, handoff: Ticks) -> Rest {
  require @can_split(), @can_hand_off(handoff), not @is_on(core)

  role: Role = if @placed.is_empty() { :first } else { :middle(u8(@placed.size + 1)) }
  placed = @placed + [@next_piece(role, core, @urgent_load(handoff))]
  Rest { task: @task, limit: @limit, placed, load: @remainder_load(handoff) }
}

// Runs all that's left on the core.
pub fn Rest.finish(self, core: Size) -> Split {
  require not @placed.is_empty(), not @is_on(core)

  Split { task: @task, pieces: @placed + [@next_piece(:remainder, core, @load)] }
}

fn Rest.next_piece(self, role: Role, core: Size, load: Load) -> Piece {
  offset = @task.load.deadline - @load.deadline
  Piece { name: @task.name, role, core, offset, migration: @migration(), load }
}
