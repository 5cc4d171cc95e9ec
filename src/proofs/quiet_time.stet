// Why nothing is left to do at a quiet time.
part of simulation

pub spec fn jobs_released(piece: Piece, time: Int) -> Int {
  claim result >= 0, time <= release_of(piece, result)
  claim result == 0 or release_of(piece, result - 1) < time

  (max(time - piece.offset, 0) + piece.load.period - 1) / piece.load.period
}

spec fn released(piece: Piece, time: Int) -> Int { jobs_released(piece, time) * piece.load.cost }
spec fn total_released(all: [Piece], time: Int) -> Int { all.sum(piece => released(piece, time)) }

// A core that runs each piece at a steady rate

spec fn steady_work(piece: Piece, time: Int) -> Int {
  max(time - piece.offset, 0) * piece.load.cost / piece.load.period
}

spec fn total_steady_work(all: [Piece], time: Int) -> Int {
  all.sum(piece => steady_work(piece, time))
}

proof fn one_steady_piece(piece: Piece, earlier: Int, time: Int) {
  require earlier <= time
  claim steady_work(piece, time)
    <= released(piece, earlier) + demand.work_at_rate(piece.load, time - earlier)

  spec load = piece.load
  spec jobs = jobs_released(piece, earlier)
  quotient_bound(
    max(time - piece.offset, 0) * load.cost,
    load.period,
    jobs * load.cost + demand.work_at_rate(load, time - earlier) + 1,
  )
}

proof fn steady_pieces(all: [Piece], earlier: Int, time: Int) {
  require earlier <= time
  claim total_steady_work(all, time)
    <= total_released(all, earlier)
      + loads_of(all).sum(load => demand.work_at_rate(load, time - earlier))

  if all.last() is some(last) {
    steady_pieces(all[..all.size - 1], earlier, time)
    one_steady_piece(last, earlier, time)
  }
}

// The real core

// Up to this time, enough is always released to keep a core from idling for any longer in all.
spec fn limits_idling(all: [Piece], idle: Int, time: Int) -> Bool {
  every earlier in 0..=time { earlier - idle <= total_released(all, earlier) }
}

proof fn steady_work_limits_idling(all: [Piece], time: Int) {
  require can_run(all)
  claim limits_idling(all, time - total_steady_work(all, time), time)

  prove every earlier in 0..=time {
    total_steady_work(all, time) <= total_released(all, earlier) + time - earlier
  } by {
    steady_pieces(all, earlier, time)
    demand.rates_fit(loads_of(all), time - earlier)
  }
}

proof fn backlog_limits_idling(all: [Piece], idle: Int, time: Int) {
  require limits_idling(all, idle, time)
  claim limits_idling(all, idle, idle + total_released(all, time))

  prove every later in time..=idle + total_released(all, time) {
    total_released(all, time) <= total_released(all, later)
  }
}

// A core only idles once it has done all that has been released.
proof fn core_keeps_up(all: [Piece], idle: Int, time: Int) {
  require can_run(all), time >= 0, limits_idling(all, idle, time)
  claim received(all, time).sum() >= time - idle
  decreases time

  spec had = received(all, time)
  if time > 0 and running(all, time - 1) is not none {
    core_keeps_up(all, idle, time - 1)
  } else {
    prove every index, piece in all { released(piece, time) <= had[index] }

    prove time - idle <= total_released(all, time)
  }
}

proof fn caught_up_is_quiet(all: [Piece], time: Int) {
  require can_run(all), time >= 0, limits_idling(all, time - total_released(all, time), time)
  claim is_quiet(all, time)

  core_keeps_up(all, time - total_released(all, time), time)
  prove every index, piece in all { received(all, time)[index] <= released(piece, time) } by {
    timeline.never_early(all, index, jobs_released(piece, time), time)
  }
}

// Each turn ends within its own period, so none lasts from one cycle into the next.
proof fn cycles_end_quietly(all: [Piece], cycle: Int, count: Int) {
  require can_run(all), demand.is_cycle(loads_of(all), cycle), count >= 0
  claim is_quiet(all, count * cycle)

  prove every index, piece in all {
    received(all, count * cycle)[index] == released(piece, count * cycle)
  } by {
    periods_end_quietly(all, index, count * (cycle / piece.load.period))
  }
}

proof fn periods_end_quietly(all: [Piece], index: Int, count: Int) {
  require can_run(all), 0 <= index < all.size, count >= 0

  spec time = count * all[index].load.period
  claim received(all, time)[index] == released(all[index], time)

  timeline.never_early(all, index, count, time)
  if count > 0 { timeline.never_late(all, index, count - 1, time) }
}
