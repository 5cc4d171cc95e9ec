// Why a core that passes the demand test meets every deadline, whatever its pieces' offsets.
part of timeline

pub proof fn never_early(all: [Piece], index: Int, job: Int, time: Int) {
  require 0 <= index < all.size, job >= 0, time <= release_of(all[index], job)
  claim received(all, time)[index] <= job * all[index].load.cost
  decreases time

  if time > 0 { never_early(all, index, job, time - 1) }
}

// The work that a piece still has to do by `end`.
spec fn owed(piece: Piece, had: Int, end: Int) -> Int {
  opaque

  claim result >= 0

  max(demand.demand_of(piece.load, end - piece.offset) - had, 0)
}

spec fn total_owed(all: [Piece], had: [Int], end: Int, count: Int) -> Int {
  require had.size == all.size, count <= all.size
  claim result >= 0, every index in 0..count { owed(all[index], had[index], end) <= result }
  decreases count

  if count <= 0 {
    0
  } else {
    total_owed(all, had, end, count - 1) + owed(all[count - 1], had[count - 1], end)
  }
}

proof fn owes_if_due(piece: Piece, had: Int, end: Int) {
  require had >= 0
  claim (owed(piece, had, end) > 0) == (next_release(piece, had) + piece.load.deadline <= end)
  claim owed(piece, had + 1, end) == max(owed(piece, had, end) - 1, 0)
}

// What's released from `time` on is no worse than if it began just then.
proof fn owes_at_most_demand(piece: Piece, had: Int, time: Int, end: Int) {
  require had >= 0, time <= next_release(piece, had)
  claim owed(piece, had, end) <= demand.demand_of(piece.load, end - time)

  spec load = piece.load
  spec job = had / load.cost
  spec rest = end - next_release(piece, had) - load.deadline
  if rest >= 0 {
    division_is_unique(
      end - piece.offset - load.deadline,
      load.period,
      job + rest / load.period,
      rest % load.period,
    )
  }
}

proof fn total_is_at_most_demand(all: [Piece], had: [Int], time: Int, end: Int, count: Int) {
  require had.size == all.size, 0 <= count <= all.size
  require every index, piece in all {
    had[index] >= 0
      and (time <= next_release(piece, had[index])
        or next_release(piece, had[index]) + piece.load.deadline > end)
  }

  claim total_owed(all, had, end, count) <= demand.demand(loads_of(all)[..count], end - time)
  decreases count

  if count > 0 {
    spec piece = all[count - 1]
    total_is_at_most_demand(all, had, time, end, count - 1)
    if time <= next_release(piece, had[count - 1]) {
      owes_at_most_demand(piece, had[count - 1], time, end)
    }
  }
}

proof fn tick_pays(all: [Piece], had: [Int], chosen: Int, end: Int, count: Int) {
  require had.size == all.size, 0 <= count <= all.size, 0 <= chosen < all.size
  require owed(all[chosen], had[chosen] + 1, end) == owed(all[chosen], had[chosen], end) - 1
  claim total_owed(all, had.with_item_at(chosen, had[chosen] + 1), end, count)
    == total_owed(all, had, end, count) - if chosen < count { 1 } else { 0 }
  decreases count

  if count > 0 { tick_pays(all, had, chosen, end, count - 1) }
}

// Either the last tick went to work that's due by `end`, or no such work was waiting. In that case
// all that's owed is released from now on, and the demand test says that it fits.
proof fn what_is_owed_fits(all: [Piece], time: Int, end: Int) {
  require can_run(all), 0 <= time <= end
  claim total_owed(all, received(all, time), end, all.size) <= end - time
  decreases time

  spec before = received(all, time - 1)

  // This is the one place where the demand test comes in.
  prove demand.demand(loads_of(all), end - time) <= end - time
  if time == 0 {
    total_is_at_most_demand(all, received(all, 0), 0, end, all.size)
  } else if running(all, time - 1) is some(chosen) {
    spec piece = all[chosen]
    spec after = before.with_item_at(chosen, before[chosen] + 1)
    owes_if_due(piece, before[chosen], end)
    if owed(piece, before[chosen], end) > 0 {
      what_is_owed_fits(all, time - 1, end)
      tick_pays(all, before, chosen, end, all.size)
    } else {
      total_is_at_most_demand(all, after, time, end, all.size)
    }
  } else {
    total_is_at_most_demand(all, before, time, end, all.size)
  }
}

// At any time, each piece's first unfinished job still has its deadline ahead of it.
pub proof fn nothing_is_overdue(all: [Piece], index: Int, time: Int) {
  require can_run(all), 0 <= index < all.size, time >= 0
  claim next_release(all[index], received(all, time)[index]) + all[index].load.deadline > time

  what_is_owed_fits(all, time, time)
}

pub proof fn never_late(all: [Piece], index: Int, job: Int, time: Int) {
  require can_run(all), 0 <= index < all.size, job >= 0
  require time >= release_of(all[index], job) + all[index].load.deadline
  claim received(all, time)[index] >= (job + 1) * all[index].load.cost

  nothing_is_overdue(all, index, time)
}
