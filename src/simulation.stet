// Runs one core's pieces, earliest deadline first, with every task first released at time 0.
//
// The cores needn't hear from each other. Each piece after a task's first is released at a fixed
// offset, which is the deadline of the piece before it, and no deadline is ever missed.
import ./demand { Load, max_ticks }
import ./pieces { Piece, loads_of }
import ./timeline { can_run, next_release, received, release_of, running }
import ./tournament { Tournament }

part proofs/quiet_time, proofs/simulation

pub type Time = Int where 0 <= it <= max_ticks
pub type Activity = migration | work

// An unbroken run of one job, from `start` up to `end`. `piece` is a position in the core's list,
// and each piece's jobs are numbered from 0.
pub data Run { start: Int, end: Int, piece: Size, job: Int, activity: Activity }

// In this tick, the timeline has the same piece, job and activity.
pub spec fn Run.is_at(self, all: [Piece], now: Int) -> Bool {
  piece = all.get(@piece) else return false
  had = received(all, now)[@piece]
  running(all, now) == Int(@piece)
    and @job == had / piece.load.cost
    and (@activity is :migration) == (had % piece.load.cost < piece.migration)
}

pub spec fn Run.is_in(self, all: [Piece]) -> Bool {
  every now in @start..@end { @is_at(all, now) }
}

pub spec fn is_idle(all: [Piece], start: Int, end: Int) -> Bool {
  every now in start..end { running(all, now) is none }
}

// A piece, with its first job that hasn't finished.
data Slot { piece: Size, load: Load, migration: Int, job: Int, due: Int, done: Int }

data Queues {
  releases: Tournament,  // This always has each piece's next release.
  ready: Tournament,     // This has the deadline of each job that's waiting or running.
}

// It jumps from one event to the next, so its cost doesn't depend on the size of a tick.
pub type Simulation {
  pub readonly pieces: ProofOnly<List<Piece>>,
  pub readonly until: Time,
  pub readonly now: Int,
  slots: List<Slot>,
  queues: Queues,
}
  claim can_run(@pieces), 0 <= @now <= @until
  claim all_follow(@slots, @pieces, @now), @queues.track(@slots, @until, @now)

spec fn wins_tie(all: [Piece], a: Int, b: Int) -> Bool {
  all.get(a) is some(one)
    and all.get(b) is some(other)
    and (one.load.deadline > other.load.deadline
      or (one.load.deadline == other.load.deadline and a < b))
}

spec fn is_tie_order(order: [Int], all: [Piece]) -> Bool {
  is_permutation(order, range_list(0, all.size))
    and (every index in 0..all.size { order.has(index) })
    and every later in 0..order.size {
      every earlier in 0..later { wins_tie(all, order[earlier], order[later]) }
    }
}

// Lists the pieces' positions in the order that wins a tie of deadlines. That goes to the older
// job, so it never causes a preemption.
pub fn tie_order(pieces: [Piece]) -> List<Int> {
  claim is_tie_order(result, pieces), result.size == pieces.size

  pieces.sorted_indexes((a, b) => a.load.deadline > b.load.deadline)
}

pub fn Simulation.new(pieces: [Piece], until: Time, start: Time = 0) -> Simulation {
  proved require can_run(pieces), start <= until, start == 0 or is_quiet(pieces, start)
  claim result.pieces == pieces, result.until == until, result.now == start

  prove is_quiet(pieces, start)
  order = tie_order(pieces)
  slots = order.map(position => Slot.new(pieces, position, start))
  Simulation {
    pieces: proof_only(pieces),
    until,
    now: start,
    queues: Queues.new(slots, until),
    slots,
  }
}

inline fn Slot.new(pieces: [Piece], position: Size, start: Time) -> Slot {
  proved require can_run(pieces), is_quiet(pieces, start)
  claim result.piece == position, result.follows(pieces, received(pieces, start))
  claim start <= result.release() <= start + result.load.period

  Piece { offset, migration, load, .. } = pieces[position]
  job = jobs_before(pieces[position], start)
  Slot {
    piece: position,
    load,
    migration,
    job,
    due: offset + job * load.period + load.deadline,
    done: 0,
  }
}

fn Queues.new(slots: [Slot], until: Time) -> Queues {
  proved require every slot in slots { 0 <= slot.release() <= until + slot.load.period }
  claim result.track(slots, until, 0), every index in 0..slots.size { not result.is_ready(index) }

  latest = until + (slots.max_by(slot => slot.load.period)?.load.period else 1)
  var releases = Tournament.new(slots.size, latest)
  for index, slot in slots {
    invariant every earlier in 0..index { releases.time_of(earlier) == slots[earlier].release() }

    releases.set(index, slot.due - slot.load.deadline)
  }

  Queues { releases, ready: Tournament.new(slots.size, latest) }
}

pub Simulation is Iterator {
  inline fn next(edit self) -> Run? {
    // Every tick of a run is the timeline's, and the core is idle in the ticks that no run has.
    claim match result {
      some(run) => old @now <= run.start < run.end
        and run.end == @now
        and run.is_in(@pieces)
        and is_idle(@pieces, old @now, run.start)
      none => @now == @until and is_idle(@pieces, old @now, @until)
    }

    @pass_idle_time()
    if @now == @until { return none }
    @run(@choose())
  }
}

inline fn Simulation.pass_idle_time(edit self) {
  claim old @now <= @now, is_idle(@pieces, old @now, @now)
  claim @now == @until or any slot in @slots { slot.release() <= @now }

  if @queues.ready.earliest() < @queues.ready.forever { return }
  next = if @slots.is_empty() { @until } else { min(@queues.releases.earliest(), @until) }
  proof stays_idle(@slots, @pieces, @now, next)
  @now = next
}

// Sees to the releases that have come, and returns the slot whose job runs.
inline fn Simulation.choose(edit self) -> Size {
  proved require any slot in @slots { slot.release() <= @now }
  claim result < @slots.size, @queues.is_ready(result)
  claim every index in 0..@slots.size { @queues.releases.time_of(index) > @now }
  claim leads(@slots, result, @now + 1)

  proof none_are_due(@slots, @pieces, @now)
  while @queues.releases.earliest() <= @now { _ = @queues.release(@slots, @until, @now) }

  @queues.ready.winner()
}

// Runs a job until its migration or its work is done, or it's preempted.
inline fn Simulation.run(edit self, index: Size) -> Run {
  proved require @now < @until, leads(@slots, index, @now + 1), @queues.is_ready(index)
  proved require every other in 0..@slots.size { @queues.releases.time_of(other) > @now }
  claim result.start == old @now,
    result.start < result.end,
    result.end == @now,
    result.is_in(@pieces)

  Slot { piece, load, migration, job, due, done } = @slots[index]
  activity: Activity = if done < migration { :migration } else { :work }
  goal: Int = if activity is :migration { migration } else { load.cost }
  start = @now
  end = @queues.release_during(
    @slots,
    @pieces,
    @until,
    index,
    start,
    min(start + goal - done, @until),
  )
  run = Run { start, end, piece, job, activity }
  proof run_is_real(@slots, @pieces, index, run)

  left = load.cost - done - (end - start)

  // Only a caller that isn't proved, such as a test, could reach the panic.
  prove end + left <= due by { none_are_due(@slots, @pieces, start) }
  if end + left > due {
    panic("a core that passed the demand test missed a deadline")
  }

  spec before = @slots
  @now = end
  edit slot = @slots[index]
  if left > 0 {
    slot.done = load.cost - left
  } else {
    (slot.job, slot.due, slot.done) = (job + 1, due + load.period, 0)
    @queues.ready.set(index, @queues.ready.forever)
  }

  proof slots_follow_run(before, @pieces, index, start, end, @slots[index])
  run
}

// Sees to the releases during a slot's run, and returns when it ends. That's `limit`, unless one of
// them preempts it.
inline fn Queues.release_during(
  edit self,
  slots: [Slot],
  all: ProofOnly<List<Piece>>,
  until: Time,
  index: Size,
  start: Int,
  limit: Int,
) -> Int {
  proved require can_run(all), all_follow(slots, all, start), @track(slots, until, start)
  proved require leads(slots, index, start + 1), @is_ready(index)
  proved require every other in 0..slots.size { @releases.time_of(other) > start }
  proved require 0
    <= start
    < limit
    <= min(until, start + slots[index].load.cost - slots[index].done)
  claim start < result <= limit, leads(slots, index, result)
  claim @track(slots, until, result), @is_ready(index)

  due = slots[index].due
  var end = limit
  spec var reached = start
  while @releases.earliest() < end {
    invariant start < end <= limit,
      start <= reached <= end,
      @track(slots, until, reached),
      @is_ready(index)
    invariant every other, slot in slots {
      @releases.time_of(other) > start
        and (slot.due >= due or slot.release() >= end or not @is_ready(other))
    }

    time = @releases.earliest()
    proof none_fall_due(slots, all, index, start, time)
    if @release(slots, until, time) < due { end = time }
    spec reached = time
  }

  end
}

// Releases a job whose time has come, and returns its deadline.
inline fn Queues.release(edit self, slots: [Slot], until: Time, now: Int) -> Int {
  proved require @track(slots, until, now),
    0 <= now <= until,
    every slot in slots { slot.due > now }
  proved require any index in 0..slots.size { @releases.time_of(index) == now }
  claim @track(slots, until, now)
  claim every index, slot in slots {
    @is_ready(index) == (old self).is_ready(index)
      or (@is_ready(index) and slot.release() == now and slot.due == result)
  }

  index = @releases.winner()
  due = slots[index].due
  @releases.set(index, now + slots[index].load.period)
  @ready.set(index, due)
  due
}

// The ticks spent on each activity since time 0.
pub data Totals { work: Int = 0, migration: Int = 0 }

pub spec fn Totals.are_of(self, all: [Piece], time: Int) -> Bool {
  @migration == timeline.total_migration(all, time)
    and @work + @migration == received(all, time).sum()
}

pub fn Simulation.totals(self) -> Totals {
  claim result.are_of(@pieces, @now)

  var totals = Totals {}
  for count, slot in @slots {
    invariant totals.migration == @slots[..count].sum(earlier => earlier.migrated())

    migration = slot.job * slot.migration + min(slot.done, slot.migration)
    totals.migration += migration
    totals.work += slot.job * slot.load.cost + slot.done - migration
  }

  proof totals_are_real(@slots, @pieces, @now)
  totals
}

// Every job that was released before this time has finished.
pub spec fn is_quiet(pieces: [Piece], time: Int) -> Bool {
  every index, piece in pieces { received(pieces, time)[index] == released(piece, time) }
}

// Returns a quiet time that's no later than `target`. It looks further and further back, and
// settles for the hyperperiod's start before it costs as much as simulating from there would.
pub fn quiet_time(pieces: [Piece], target: Time) -> Time {
  proved require can_run(pieces)
  claim result <= target, is_quiet(pieces, result)

  // However full the core is, less than a hyperperiod is left to simulate.
  claim every cycle in 1..=target {
    if demand.is_cycle(loads_of(pieces), cycle) { target - result < cycle }
  }

  restart = last_restart(pieces, target)
  var look_back: Int = pieces.min_by(piece => piece.load.period)?.load.period else return restart
  var rounds_left = (target - restart) / look_back / pieces.size
  while look_back < target - restart {
    // A core never idles while there's work, so it isn't behind one that runs each piece at a
    // steady rate. It's quiet once it has had time for the rest, and for all that's released
    // meanwhile.
    start = target - look_back
    done = pieces.sum(piece => steady_work_by(piece, start))
    proof sum_same(
      pieces,
      piece => steady_work_by(piece, start),
      piece => steady_work(piece, start),
    )
    proof steady_work_limits_idling(pieces, start)
    var time = start
    while time <= target {
      invariant time >= start, limits_idling(pieces, start - done, time)

      finished = start + work_before(pieces, time) - done
      if finished == time {
        proof caught_up_is_quiet(pieces, time)
        return time
      }

      proof backlog_limits_idling(pieces, start - done, time)
      if rounds_left == 0 { return restart }
      (time, rounds_left) = (finished, rounds_left - 1)
    }

    look_back *= 2
  }

  restart
}

// When every task was last released at once. A core that's exactly full may be quiet only then.
fn last_restart(pieces: [Piece], target: Time) -> Time {
  proved require can_run(pieces)
  claim result <= target, is_quiet(pieces, result)
  claim every cycle in 1..=target {
    if demand.is_cycle(loads_of(pieces), cycle) { target - result < cycle }
  }

  var loads = pieces.map(piece => piece.load)
  last = loads.pop() else return target
  cycle = demand.hyperperiod(loads, last) else return 0
  proof cycles_end_quietly(pieces, cycle, target / cycle)
  target / cycle * cycle
}

inline fn steady_work_by(piece: Piece, time: Int) -> Int {
  claim result == steady_work(piece, time)

  Int(i128(max(time - piece.offset, 0)) * piece.load.cost / piece.load.period)
}

inline fn work_before(pieces: [Piece], time: Int) -> Int {
  claim result == total_released(pieces, time)

  var work = 0
  for piece in pieces { work += jobs_before(piece, time) * piece.load.cost }
  work
}

// How many of the piece's jobs are released before this time.
fn jobs_before(piece: Piece, time: Int) -> Int {
  claim result == jobs_released(piece, time)

  max(time - piece.offset, 0).ceil_div(piece.load.period)
}
