// Simulates sixteen cores side by side, one in each lane, with the same runs as a Simulation gives.
// Every step looks at every piece, so it suits cores that have only a few.
import masks
import ./pieces { Piece }
import ./simulation

pub const lane_count = 16

// No time in a lane may reach this, which stands for never.
pub const never_due = 0x7fff_ffff

type Tick = u32 where it <= never_due
type Row = [Tick; lane_count]

// One piece from each core, with its first job that hasn't finished. Its migration is over once it
// has only `work` left.
data Slot {
  release: Row,
  due: Row,
  left: Row,
  job: Row,
  period: Row,
  cost: Row,
  work: Row,
  label: Row,
}

// A run from each core. A label is twice the piece's number, plus 1 for a migration.
pub data Runs { starts: Row, ends: Row, jobs: Row, labels: [u32; lane_count] }

// The slots are in the order that wins a tie.
pub type Lockstep { until: Tick, now: Row, slots: List<Slot> }

pub fn Lockstep.new(until: Int) -> Lockstep {
  Lockstep { until: Tick(until), now: [0; lane_count], slots: [] }
}

// Gives a lane its core. The pieces are numbered from `first_number`.
pub fn Lockstep.fill(edit self, lane: Size, pieces: [Piece], first_number: Size) {
  zeros: Row = [0; lane_count]
  absent: Row = [never_due; lane_count]
  @slots.grow_to(pieces.size, Slot {
    release: absent,
    due: absent,
    left: zeros,
    job: zeros,
    period: zeros,
    cost: zeros,
    work: zeros,
    label: zeros,
  })

  for index, position in simulation.tie_order(pieces) {
    Piece { offset, migration, load, .. } = pieces[position]
    edit slot = @slots[index]
    slot.release[lane] = Tick(offset)
    slot.due[lane] = Tick(offset + load.deadline)
    slot.left[lane] = Tick(load.cost)
    slot.period[lane] = Tick(load.period)
    slot.cost[lane] = Tick(load.cost)
    slot.work[lane] = Tick(load.cost - migration)
    slot.label[lane] = Tick(2 * (first_number + position))
  }
}

// Returns each core's next run, or none if none of them starts before `limit`. A core whose run
// doesn't is left as it was, and only that run's start means anything.
pub inline fn Lockstep.step(edit self, limit: u32) -> Runs? {
  var starts: Row = [never_due; lane_count]
  for slot in @slots {
    for k in 0..lane_count { starts[k] = min(starts[k], slot.release[k]) }
  }

  for k in 0..lane_count { starts[k] = max(starts[k], @now[k]) }
  if masks.bitmask_x16(k => starts[k] < limit) == 0 { return none }

  // The released job with the earliest deadline runs.
  var due: Row = [never_due; lane_count], left: Row = [0; lane_count], work: Row = [0; lane_count]
  var jobs: Row = [0; lane_count], chosen: Row = [0; lane_count]
  for slot in @slots {
    for k in 0..lane_count {
      wins = (slot.release[k] <= starts[k]) & (slot.due[k] < due[k])
      due[k] = if wins { slot.due[k] } else { due[k] }
      left[k] = if wins { slot.left[k] } else { left[k] }
      work[k] = if wins { slot.work[k] } else { work[k] }
      jobs[k] = if wins { slot.job[k] } else { jobs[k] }
      chosen[k] = if wins { slot.label[k] } else { chosen[k] }
    }
  }

  // It stops when its migration or its work is done, or a job with an earlier deadline is released.
  var ends: Row = [0; lane_count], labels = [u32(0); lane_count]
  for k in 0..lane_count {
    migration = max(left[k], work[k]) - work[k]
    ends[k] = min(starts[k] + if migration > 0 { migration } else { left[k] }, @until)
    labels[k] = chosen[k] + min(migration, 1)
  }

  for slot in @slots {
    for k in 0..lane_count {
      ends[k] = if slot.due[k] < due[k] { min(ends[k], slot.release[k]) } else { ends[k] }
    }
  }

  if masks.bitmask_x16(k => (starts[k] < limit) & (starts[k] + left[k] > due[k])) != 0 {
    panic("a core that passed the demand test missed a deadline")
  }

  for k in 0..lane_count {
    runs = starts[k] < limit
    @now[k] = if runs { ends[k] } else { @now[k] }
    left[k] = starts[k] + left[k] - ends[k]
    chosen[k] = if runs { chosen[k] } else { never_due }
  }

  for edit slot in @slots { slot.record(chosen, left) }
  Runs { starts, ends, jobs, labels }
}

// Notes how much the chosen pieces' jobs have left, and moves on from those that have finished.
inline fn Slot.record(edit self, chosen: Row, left: Row) {
  for k in 0..lane_count {
    remaining = if @label[k] == chosen[k] { left[k] } else { @left[k] }
    delay = if remaining == 0 { @period[k] } else { 0 }
    @left[k] = if remaining == 0 { @cost[k] } else { remaining }
    @release[k] += delay
    @due[k] += delay
    @job[k] += min(delay, 1)
  }
}
