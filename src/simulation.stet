// Runs one core's pieces, earliest deadline first, with every task first released at time 0.
//
// The cores needn't hear from each other. A remainder is released at a fixed offset, which is its
// first piece's deadline, and a missed deadline is a panic.
import ./demand { Load, max_ticks }
import ./pieces { Piece, loads_of }
import ./timeline { can_run, received, release_of, running }
import ./tournament { Tournament }

part proofs/quiet_time

pub type Time = Int where 0 <= it <= max_ticks
pub type Activity = migration | work

// An unbroken run of one job, from `start` up to `end`. `piece` is a position in the core's list,
// and each piece's jobs are numbered from 0.
pub data Run { start: Int, end: Int, piece: Size, job: Int, activity: Activity }

// A piece, with its first job that hasn't finished.
data Slot { piece: Size, load: Load, migration: Int, job: Int, due: Int, done: Int }

// It jumps from one event to the next, so its cost doesn't depend on the size of a tick.
pub type Simulation {
  until: Time,
  now: Int,
  slots: List<Slot>,
  releases: Tournament,  // This always has each piece's next release.
  ready: Tournament,     // This has the deadline of each job that's waiting or running.
}

// Lists the pieces' positions in the order that wins a tie of deadlines. That goes to the older
// job, so it never causes a preemption.
pub fn tie_order(pieces: [Piece]) -> List<Int> {
  pieces.sorted_indexes((a, b) => a.load.deadline > b.load.deadline)
}

// Every job that's released before `start` has to have finished by then.
pub fn Simulation.new(pieces: [Piece], until: Time, start: Time = 0) -> Simulation {
  latest = until + (pieces.max_by(piece => piece.load.period)?.load.period else 1)
  var releases = Tournament.new(pieces.size, latest), slots = List<Slot>()
  slots.reserve_exact(pieces.size)
  for slot, position in tie_order(pieces) {
    Piece { offset, migration, load, .. } = pieces[position]
    job = jobs_before(pieces[position], start)
    release = offset + job * load.period
    releases.set(slot, release)
    slots.push(Slot {
      piece: position,
      load,
      migration,
      job,
      due: release + load.deadline,
      done: 0,
    })
  }

  Simulation { until, now: start, slots, releases, ready: Tournament.new(pieces.size, latest) }
}

pub Simulation is Iterator {
  inline fn next(edit self) -> Run? {
    if @ready.earliest() == @ready.forever { @now = @releases.earliest() }
    if @now >= @until { return none }
    while @releases.earliest() <= @now { _ = @release() }

    current = @ready.winner()
    Slot { piece, load, migration, job, due, done } = @slots[current]
    activity: Activity = if done < migration { :migration } else { :work }
    goal: Int = if activity is :migration { migration } else { load.cost }

    start = @now
    var end = min(start + goal - done, @until)
    while @releases.earliest() < end {
      time = @releases.earliest()
      if @release() < due { end = time }
    }

    left = load.cost - done - (end - start)
    if end + left > due {
      panic("a core that passed the demand test missed a deadline")
    }

    @now = end
    edit slot = @slots[current]
    if left > 0 {
      slot.done = load.cost - left
    } else {
      (slot.job, slot.due, slot.done) = (job + 1, due + load.period, 0)
      @ready.set(current, @ready.forever)
    }

    Run { start, end, piece, job, activity }
  }
}

// Releases the next job, and returns its deadline.
inline fn Simulation.release(edit self) -> Int {
  slot = @releases.winner()
  due = @slots[slot].due
  @releases.set(slot, @releases.earliest() + @slots[slot].load.period)
  @ready.set(slot, due)
  due
}

// The ticks spent on each activity since time 0.
pub data Totals { work: Int = 0, migration: Int = 0 }

pub fn Simulation.totals(self) -> Totals {
  var totals = Totals {}
  for slot in @slots {
    migration = slot.job * slot.migration + min(slot.done, slot.migration)
    totals.migration += migration
    totals.work += slot.job * slot.load.cost + slot.done - migration
  }

  totals
}

// Every job that was released before this time has finished.
pub spec fn is_quiet(pieces: [Piece], time: Int) -> Bool {
  every index, piece in pieces { received(pieces, time)[index] == released(piece, time) }
}

// Returns a quiet time that's no later than `target`. It looks further and further back, and
// settles for 0 before it costs as much as simulating would.
pub fn quiet_time(pieces: [Piece], target: Time) -> Time {
  proved require can_run(pieces)
  claim result <= target, is_quiet(pieces, result)

  prove is_quiet(pieces, 0)
  var look_back: Int = pieces.min_by(piece => piece.load.period)?.load.period else return 0
  var rounds_left = target / look_back / pieces.size
  while look_back < target {
    // A core never idles while there's work, so it isn't behind one that runs each piece at a
    // steady rate. It's quiet once it has had time for the rest, and for all that's released
    // meanwhile.
    start = target - look_back
    done = pieces.sum(piece => steady_work_by(piece, start))
    proof sum_same(
      pieces,
      piece => steady_work_by(piece, start),
      piece => steady_work(piece, start),
    )
    proof steady_work_limits_idling(pieces, start)
    var time = start
    while time <= target {
      invariant time >= 0, limits_idling(pieces, start - done, time)

      finished = start + work_before(pieces, time) - done
      if finished == time {
        proof caught_up_is_quiet(pieces, time)
        return time
      }

      proof backlog_limits_idling(pieces, start - done, time)
      if rounds_left == 0 { return 0 }
      (time, rounds_left) = (finished, rounds_left - 1)
    }

    look_back *= 2
  }

  0
}

inline fn steady_work_by(piece: Piece, time: Int) -> Int {
  claim result == steady_work(piece, time)

  Int(i128(max(time - piece.offset, 0)) * piece.load.cost / piece.load.period)
}

inline fn work_before(pieces: [Piece], time: Int) -> Int {
  claim result == total_released(pieces, time)

  var work = 0
  for piece in pieces { work += jobs_before(piece, time) * piece.load.cost }
  work
}

// How many of the piece's jobs are released before this time.
fn jobs_before(piece: Piece, time: Int) -> Int {
  claim result == jobs_released(piece, time)

  max(time - piece.offset, 0).ceil_div(piece.load.period)
}
