// What a core does, tick by tick from time 0. Nothing here runs. It's what the simulation is proved
// against, and it has the proof that every job gets all of its time.
import ./demand { passes }
import ./pieces { Piece, Split, loads_of }

part proofs/timeline

pub spec fn can_run(all: [Piece]) -> Bool {
  passes(loads_of(all)) and every piece in all { piece.is_well_formed() }
}

pub spec fn release_of(piece: Piece, job: Int) -> Int { piece.offset + job * piece.load.period }

// When a piece's first unfinished job is released, once the piece has run for `had` ticks in all.
pub spec fn next_release(piece: Piece, had: Int) -> Int { release_of(piece, had / piece.load.cost) }

// The earlier deadline goes first, then the earlier release, and then the earlier row.
pub spec fn goes_before(all: [Piece], had: [Int], a: Int, b: Int) -> Bool {
  if not (had.size == all.size and 0 <= a < all.size and 0 <= b < all.size) { return false }
  (release, other) = (next_release(all[a], had[a]), next_release(all[b], had[b]))
  lead = (other + all[b].load.deadline) - (release + all[a].load.deadline)
  lead > 0 or (lead == 0 and (release < other or (release == other and a < b)))
}

pub spec fn is_waiting(all: [Piece], had: [Int], index: Int, now: Int) -> Bool {
  had.size == all.size and 0 <= index < all.size and next_release(all[index], had[index]) <= now
}

// Chooses among the first `count` pieces.
pub spec fn most_urgent(all: [Piece], had: [Int], now: Int, count: Int) -> Int? {
  claim if result is some(chosen) { chosen < count and is_waiting(all, had, chosen, now) }
  claim every other in 0..count {
    if is_waiting(all, had, other, now) {
      result is some(chosen) and not goes_before(all, had, other, chosen)
    }
  }

  decreases count

  if count <= 0 { return none }
  best = most_urgent(all, had, now, count - 1)
  if not is_waiting(all, had, count - 1, now) { return best }
  if best is some(earlier) and goes_before(all, had, earlier, count - 1) { best } else { count - 1 }
}

// How many ticks each piece has run for before this time.
pub spec fn received(all: [Piece], time: Int) -> [Int] {
  claim result.size == all.size, every had in result { had >= 0 }
  decreases time

  if time <= 0 { return all.map(_ => 0) }
  had = received(all, time - 1)
  chosen = most_urgent(all, had, time - 1, all.size) else return had
  had.with_item_at(chosen, had[chosen] + 1)
}

// The piece that runs in the tick that begins at `now`, or none if the core is idle.
pub spec fn running(all: [Piece], now: Int) -> Int? {
  most_urgent(all, received(all, now), now, all.size)
}

// How many of the piece's ticks before this time went to migration, which each job does first.
pub spec fn migrated(all: [Piece], index: Int, time: Int) -> Int {
  piece = all.get(index) else return 0
  had = received(all, time)[index]
  had / piece.load.cost * piece.migration + min(had % piece.load.cost, piece.migration)
}

pub spec fn total_migration(all: [Piece], time: Int) -> Int {
  range_list(0, all.size).sum(index => migrated(all, index, time))
}

// A job hasn't begun by its release, and has had its whole cost, with any migration, by its
// deadline. That's so for every job, however late, whether or not it's ever simulated.
pub proof fn every_job_gets_its_time(all: [Piece], index: Int, job: Int) {
  require can_run(all), 0 <= index < all.size, job >= 0

  spec load = all[index].load
  spec release = release_of(all[index], job)
  claim received(all, release)[index] == job * load.cost
  claim received(all, release + load.deadline)[index] == (job + 1) * load.cost

  never_early(all, index, job, release)
  never_early(all, index, job + 1, release + load.deadline)
  never_late(all, index, job, release + load.deadline)
  if job > 0 { never_late(all, index, job - 1, release) }
}

// There's no tick in which one core runs one of a task's pieces and another runs a later one.
pub proof fn split_task_runs_in_one_place(
  split: Split,
  earlier: Int,
  later: Int,
  sender: [Piece],
  receiver: [Piece],
  now: Int,
) {
  require can_run(sender), can_run(receiver), now >= 0
  require 0 <= earlier < later < split.pieces.size
  claim if running(sender, now) is some(one) and running(receiver, now) is some(other) {
    sender[one] != split.pieces[earlier] or receiver[other] != split.pieces[later]
  }

  if running(sender, now) is some(one) and running(receiver, now) is some(other) {
    nothing_is_overdue(sender, one, now)
  }
}
