// The pieces that a task runs as: one if it's whole, and two if it's split.
import ./demand { Load, Ticks }
import ./names { Name, Names }
import ./workload { Overhead, Task }

pub table Role | suffix: Str {
  whole        | ""
  first        | " (first)"
  remainder    | " (remainder)"
}

// A piece is released `offset` after its task is, and its load's deadline counts from then. Its
// load's cost includes `migration`, which is spent first.
pub data Piece { name: Name, role: Role, core: Size, offset: Int, migration: Overhead, load: Load }

pub spec fn Piece.is_well_formed(self) -> Bool {
  @offset >= 0 and @migration < @load.cost and @offset + @load.deadline <= @load.period
}

pub spec fn on_core(all: [Piece], core: Int) -> [Piece] { all.filter(piece => piece.core == core) }
pub spec fn loads_of(all: [Piece]) -> [Load] { all.map(piece => piece.load) }
pub spec fn loads_on(all: [Piece], core: Int) -> [Load] { loads_of(on_core(all, core)) }

pub fn Piece.label(self, all: Names) -> Text { all.text(@name) + @role.suffix }

pub fn Piece.whole(task: Task, core: Size) -> Piece {
  Piece { name: task.name, role: :whole, core, offset: 0, migration: 0, load: task.load }
}

pub type Split { pub readonly task: Task, pub readonly first: Piece, pub readonly remainder: Piece }
  // Each is labeled as this task's.
  claim @first.name == @task.name, @first.role == :first
  claim @remainder.name == @task.name, @remainder.role == :remainder

  // The pieces add up to the task's cost plus its overhead, which the remainder pays.
  claim @first.load.cost + @remainder.load.cost == @task.load.cost + @task.migration
  claim @first.migration == 0, @remainder.migration == @task.migration
  claim @remainder.migration < @remainder.load.cost

  // They're on different cores, and take turns between each job's release and its deadline.
  claim @first.core != @remainder.core
  claim @first.load.period == @task.load.period, @remainder.load.period == @task.load.period
  claim @first.offset == 0, @first.load.deadline == @first.load.cost
  claim @remainder.offset == @first.load.deadline
  claim @remainder.offset + @remainder.load.deadline == @task.load.deadline

// Whether this job of the piece has been released, and its deadline hasn't come.
spec fn may_run(piece: Piece, job: Int, now: Int) -> Bool {
  release = piece.offset + job * piece.load.period
  release <= now < release + piece.load.deadline
}

// There's no moment at which both pieces may run, even for different jobs.
pub proof fn never_at_the_same_time(split: Split, job: Int, other_job: Int, now: Int) {
  claim not (may_run(split.first, job, now) and may_run(split.remainder, other_job, now))
}

// Hands the task over from one core to another once it has run for `handoff` ticks.
pub fn Split.new(task: Task, handoff: Ticks, from: Size, to: Size) -> Split {
  require can_split(task), handoff < task.load.cost, from != to

  first = Piece {
    name: task.name,
    role: :first,
    core: from,
    offset: 0,
    migration: 0,
    load: first_load(task, handoff),
  }

  remainder = Piece {
    name: task.name,
    role: :remainder,
    core: to,
    offset: handoff,
    migration: task.migration,
    load: remainder_load(task, handoff),
  }

  Split { task, first, remainder }
}

// Each piece needs some of the work, and the deadline has to leave time for the migration.
pub fn can_split(task: Task) -> Bool {
  task.load.cost >= 2 and task.load.cost + task.migration <= task.load.deadline
}

// The first piece is urgent: its deadline equals its cost, so it runs at once, and always ends at
// the same point. That leaves all of the task's slack to the remainder.
pub fn first_load(task: Task, handoff: Ticks) -> Load {
  require handoff < task.load.cost

  Load { cost: handoff, deadline: handoff, period: task.load.period }
}

pub fn remainder_load(task: Task, handoff: Ticks) -> Load {
  require can_split(task), handoff < task.load.cost

  Load {
    cost: task.load.cost - handoff + task.migration,
    deadline: task.load.deadline - handoff,
    period: task.load.period,
  }
}
