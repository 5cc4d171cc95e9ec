// Simulates sixteen cores side by side, one in each lane, with the same runs as a Simulation gives.
// Every step looks at every piece, so it suits cores that have only a few.
import masks
import ./pieces { Piece }
import ./simulation

pub const lane_count = 16

// No time in a lane may reach this, which stands for never.
pub const never_due = 0x7fff_ffff

pub type Row = [u32; lane_count]

// One piece from each core. A job's migration is over once it has only `work` left.
data Slot { period: Row, cost: Row, work: Row, label: Row }

// The first job that hasn't finished, for each of a slot's pieces.
data Job { release: Row, due: Row, left: Row, number: Row }

// A run from each core. A label is twice the piece's number, plus 1 for a migration.
pub data Runs { ends: Row, jobs: Row, labels: Row }

// Each core has up to `n` pieces. The slots are in the order that wins a tie.
pub type Lockstep<n> { until: u32, now: Row, slots: [Slot; n], jobs: [Job; n] }

pub fn Lockstep.new<n>(until: Int) -> Lockstep<n> {
  zeros: Row = [0; lane_count]
  absent: Row = [never_due; lane_count]
  slot = Slot { period: zeros, cost: zeros, work: zeros, label: absent }
  job = Job { release: absent, due: absent, left: absent, number: zeros }
  Lockstep { until: u32(until), now: zeros, slots: [slot; n], jobs: [job; n] }
}

// Gives a lane its core. The pieces are numbered from `first_number`.
pub fn Lockstep.fill<n>(edit self, lane: Size, pieces: [Piece], first_number: Size) {
  for index, position in simulation.tie_order(pieces) {
    Piece { offset, migration, load, .. } = pieces[position]
    edit job = @jobs[index]
    job.release[lane] = u32(offset)
    job.due[lane] = u32(offset + load.deadline)
    job.left[lane] = u32(load.cost)
    edit slot = @slots[index]
    slot.period[lane] = u32(load.period)
    slot.cost[lane] = u32(load.cost)
    slot.work[lane] = u32(load.cost - migration)
    slot.label[lane] = u32(2 * (first_number + position))
  }
}

// Passes on the cores' next runs and their starts, until none starts before `limit`. A core whose
// run doesn't is left as it was, and only that run's start means anything.
pub inline fn Lockstep.run<n>(edit self, limit: u32, emit: fn(Row, Runs)) {
  // Local copies can stay in registers.
  var now = copy @now, jobs = copy @jobs
  loop {
    var starts: Row = [never_due; lane_count]
    for job in jobs {
      for k in 0..lane_count { starts[k] = min(starts[k], job.release[k]) }
    }

    for k in 0..lane_count { starts[k] = max(starts[k], now[k]) }
    if masks.bitmask_x16(k => starts[k] < limit) == 0 { break }
    runs = step(@slots, edit jobs, starts, limit, @until)
    for k in 0..lane_count {
      now[k] = if starts[k] < limit { runs.ends[k] } else { now[k] }
    }

    emit(starts, runs)
  }

  (@now, @jobs) = (now, jobs)
}

inline fn step<n>(
  slots: [Slot; n],
  edit jobs: [Job; n],
  starts: Row,
  limit: u32,
  until: u32,
) -> Runs {
  // The released job with the earliest deadline runs.
  var due: Row = [never_due; lane_count], left: Row = [0; lane_count], work: Row = [0; lane_count]
  var numbers: Row = [0; lane_count], chosen: Row = [0; lane_count]
  for i in 0..n {
    for k in 0..lane_count {
      wins = (jobs[i].release[k] <= starts[k]) & (jobs[i].due[k] < due[k])
      due[k] = if wins { jobs[i].due[k] } else { due[k] }
      left[k] = if wins { jobs[i].left[k] } else { left[k] }
      numbers[k] = if wins { jobs[i].number[k] } else { numbers[k] }
      work[k] = if wins { slots[i].work[k] } else { work[k] }
      chosen[k] = if wins { slots[i].label[k] } else { chosen[k] }
    }
  }

  var finishes: Row = [0; lane_count]
  for k in 0..lane_count { finishes[k] = starts[k] + left[k] }
  if masks.bitmask_x16(k => (starts[k] < limit) & (finishes[k] > due[k])) != 0 {
    panic("a core that passed the demand test missed a deadline")
  }

  // It stops when its migration or its work is done, or a job with an earlier deadline is released.
  var ends: Row = [0; lane_count], labels: Row = [0; lane_count]
  for k in 0..lane_count {
    is_migrating = left[k] > work[k]
    ends[k] = min(finishes[k] - if is_migrating { work[k] } else { 0 }, until)
    labels[k] = if is_migrating { chosen[k] | 1 } else { chosen[k] }
  }

  for job in jobs {
    for k in 0..lane_count {
      ends[k] = if job.due[k] < due[k] { min(ends[k], job.release[k]) } else { ends[k] }
    }
  }

  for k in 0..lane_count { left[k] = finishes[k] - ends[k] }
  for k in 0..lane_count {
    chosen[k] = if starts[k] < limit { chosen[k] } else { u32.max_value() }
  }

  for i in 0..n { jobs[i].record(slots[i], chosen, left) }
  Runs { ends, jobs: numbers, labels }
}

// Notes how much the chosen pieces' jobs have left, and moves on from those that have finished.
inline fn Job.record(edit self, slot: Slot, chosen: Row, left: Row) {
  var delay: Row = [0; lane_count]
  for k in 0..lane_count {
    remaining = if slot.label[k] == chosen[k] { left[k] } else { @left[k] }
    delay[k] = if remaining == 0 { slot.period[k] } else { 0 }
    @left[k] = if remaining == 0 { slot.cost[k] } else { remaining }
  }

  for k in 0..lane_count { @release[k] += delay[k] }
  for k in 0..lane_count { @due[k] += delay[k] }
  for k in 0..lane_count { @number[k] += min(delay[k], 1) }
}
