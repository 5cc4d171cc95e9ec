// Why a piece's steps are those in which it runs, including the ones that aren't simulated.
part of chart

// The piece does this at some time in the step.
spec fn Scale.has(self, all: [Piece], index: Int, activity: Activity, step: Int) -> Bool {
  opaque

  any now in step * @ticks..min((step + 1) * @ticks, @until) { does(all, index, activity, now) }
}

spec fn does(all: [Piece], index: Int, activity: Activity, now: Int) -> Bool {
  opaque

  piece = all.get(index) else return false
  running(all, now) == index
    and (activity is :migration) == (received(all, now)[index] % piece.load.cost < piece.migration)
}

// No step is marked wrongly, and nothing that happened before `end` is missing.
spec fn Scale.marks(
  self,
  bits: u64,
  all: [Piece],
  index: Int,
  activity: Activity,
  end: Int,
) -> Bool {
  opaque

  (every step in 0..64 {
    if has_bit(bits, step) { @has(all, index, activity, step) }
  })
    and every now in 0..end {
      if does(all, index, activity, now) { has_bit(bits, now / @ticks) }
    }
}

spec fn Scale.marks_all(self, steps: [Steps], all: [Piece], end: Int) -> Bool {
  steps.size == all.size and every index, own in steps {
    @marks(own.work, all, index, :work, end) and @marks(own.migration, all, index, :migration, end)
  }
}

spec fn Scale.are_between(self, bits: u64, start: Int, end: Int) -> Bool {
  (end <= start or (end - 1) / @ticks < 64) and every step in 0..64 {
    has_bit(bits, step) == (start < end and start / @ticks <= step <= (end - 1) / @ticks)
  }
}

// The steps that are skipped

spec fn Scale.are_long_until(self, piece: Piece, end: Int) -> Bool {
  enough = piece.load.period + piece.load.deadline
  every step in 0..@steps {
    if step * @ticks < end { step * @ticks + enough <= min((step + 1) * @ticks, @until) }
  }
}

// When the piece gets the tick that follows the first `had`.
spec fn time_of_tick(all: [Piece], index: Int, had: Int, start: Int, end: Int) -> Int {
  require 0 <= index < all.size, 0 <= start <= end
  require received(all, start)[index] <= had < received(all, end)[index]
  claim start <= result < end, running(all, result) == index, received(all, result)[index] == had
  decreases end

  if received(all, end - 1)[index] <= had {
    end - 1
  } else {
    time_of_tick(all, index, had, start, end - 1)
  }
}

proof fn long_step_has_turn(scale: Scale, all: [Piece], index: Int, activity: Activity, step: Int) {
  require can_run(all), 0 <= index < all.size, step >= 0

  spec piece = all[index]

  require activity is :work or piece.migration > 0
  require step * scale.ticks + piece.load.period + piece.load.deadline
    <= min((step + 1) * scale.ticks, scale.until)

  claim scale.has(all, index, activity, step)

  spec job = simulation.jobs_released(piece, step * scale.ticks)
  spec release = timeline.release_of(piece, job)
  spec done = if activity is :work { piece.load.cost - 1 } else { 0 }
  timeline.every_job_gets_its_time(all, index, job)
  spec now =
    time_of_tick(all, index, job * piece.load.cost + done, release, release + piece.load.deadline)
  division_is_unique(received(all, now)[index], piece.load.cost, job, done)
  prove does(all, index, activity, now)
}

proof fn skipped_steps_are_marked(
  scale: Scale,
  bits: u64,
  all: [Piece],
  index: Int,
  activity: Activity,
  end: Int,
) {
  require can_run(all), 0 <= index < all.size, end <= scale.until
  require scale.are_long_until(all[index], end), scale.are_between(bits, 0, end)

  spec happens = activity is :work or all[index].migration > 0
  claim scale.marks(if happens { bits } else { 0 }, all, index, activity, end)

  if happens {
    prove every step in 0..64 {
      if has_bit(bits, step) { scale.has(all, index, activity, step) }
    } by {
      long_step_has_turn(scale, all, index, activity, step)
    }
  }
}

// The steps that are simulated

proof fn idle_time_is_marked(scale: Scale, steps: [Steps], all: [Piece], start: Int, end: Int) {
  require scale.marks_all(steps, all, start), simulation.is_idle(all, start, end)
  claim scale.marks_all(steps, all, end)
}

proof fn run_is_marked(
  scale: Scale,
  bits: u64,
  all: [Piece],
  index: Int,
  activity: Activity,
  run: Run,
  added: u64,
) {
  require scale.marks(bits, all, index, activity, run.start), run.is_in(all)
  require 0 <= run.start < run.end <= scale.until, scale.are_between(added, run.start, run.end)

  spec is_own = run.piece == index and run.activity == activity
  claim scale.marks(if is_own { bits | added } else { bits }, all, index, activity, run.end)

  if is_own {
    prove every step in 0..64 {
      if has_bit(added, step) { scale.has(all, index, activity, step) }
    } by {
      prove does(all, index, activity, max(run.start, step * scale.ticks))
    }
  }
}
