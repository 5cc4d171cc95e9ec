// Why going from event to event gives the timeline that going tick by tick does.
part of simulation

// The slots

spec fn Slot.release(self) -> Int { @due - @load.deadline }

// The slot has got just as far as the timeline has with its piece.
spec fn Slot.follows(self, all: [Piece], had: [Int]) -> Bool {
  all.get(@piece) is some(piece)
    and had.get(@piece) is some(ticks)
    and @load == piece.load
    and @migration == piece.migration
    and @job >= 0
    and 0 <= @done < @load.cost
    and ticks == @job * @load.cost + @done
    and @release() == release_of(piece, @job)
}

spec fn all_follow(slots: [Slot], all: [Piece], time: Int) -> Bool {
  is_tie_order(slots.map(slot => Int(slot.piece)), all)
    and every slot in slots { slot.follows(all, received(all, time)) }
}

proof fn slots_know_releases(slots: [Slot], all: [Piece], time: Int) {
  require all_follow(slots, all, time)
  claim every slot in slots {
    slot.release() == next_release(all[slot.piece], received(all, time)[slot.piece])
  }
}

spec fn slot_of(slots: [Slot], all: [Piece], index: Int) -> Int {
  require is_tie_order(slots.map(slot => Int(slot.piece)), all), 0 <= index < all.size
  claim 0 <= result < slots.size, slots[result].piece == index

  slots.map(slot => Int(slot.piece)).find(index) else 0
}

// The queues

// Every release before `now` has been seen to, and none after it.
spec fn Queues.track(self, slots: [Slot], until: Int, now: Int) -> Bool {
  @releases.size == slots.size and @ready.size == slots.size and every index, slot in slots {
    until + slot.load.period < min(@releases.forever, @ready.forever)
      and now <= @releases.time_of(index) < @releases.forever
      and if @is_ready(index) {
        slot.release() <= now
          and @ready.time_of(index) == slot.due
          and @releases.time_of(index) == slot.release() + slot.load.period
      } else {
        @releases.time_of(index) == slot.release()
      }
  }
}

spec fn Queues.is_ready(self, index: Int) -> Bool { @ready.time_of(index) < @ready.forever }

// Idle time

proof fn stays_idle(slots: [Slot], all: [Piece], start: Int, end: Int) {
  require all_follow(slots, all, start),
    0 <= start <= end,
    every slot in slots { slot.release() >= end }
  claim is_idle(all, start, end),
    every time in start..=end { received(all, time) == received(all, start) }
  decreases end

  if start < end {
    stays_idle(slots, all, start, end - 1)
    slots_know_releases(slots, all, start)
    if running(all, end - 1) is some(chosen) {
      prove slots[slot_of(slots, all, chosen)].release() >= end
    }
  }
}

// A run

// No job that would go before this slot's is released before `end`.
spec fn leads(slots: [Slot], index: Int, end: Int) -> Bool {
  slots.get(index) is some(own) and every other, slot in slots {
    slot.release() >= end
      or slot.due > own.due
      or (slot.due == own.due and (other >= index or slot.release() > own.release()))
  }
}

spec fn can_go_on(slots: [Slot], all: [Piece], index: Int, start: Int, end: Int) -> Bool {
  all_follow(slots, all, start)
    and leads(slots, index, end)
    and slots[index].release() <= start
    and 0 <= start <= end <= start + slots[index].load.cost - slots[index].done
}

spec fn after_run(had: [Int], piece: Int, ticks: Int) -> [Int] {
  if had.get(piece) is some(before) { had.with_item_at(piece, before + ticks) } else { had }
}

proof fn leader_runs(slots: [Slot], all: [Piece], index: Int, start: Int, now: Int) {
  require can_go_on(slots, all, index, start, now + 1), start <= now
  require received(all, now) == after_run(received(all, start), slots[index].piece, now - start)
  claim running(all, now) == Int(slots[index].piece)

  spec own = slots[index]
  spec had = received(all, now)
  slots_know_releases(slots, all, start)
  division_is_unique(had[own.piece], own.load.cost, own.job, own.done + now - start)
  prove next_release(all[own.piece], had[own.piece]) == own.release()
  prove timeline.is_waiting(all, had, own.piece, now)
  if running(all, now) is some(chosen) and chosen != own.piece {
    spec other = slot_of(slots, all, chosen)
    prove next_release(all[chosen], had[chosen]) == slots[other].release()
    prove other < index or wins_tie(all, own.piece, chosen)
    prove timeline.goes_before(all, had, own.piece, chosen)
  }
}

proof fn keeps_running(slots: [Slot], all: [Piece], index: Int, start: Int, end: Int) {
  require can_go_on(slots, all, index, start, end)
  claim every now in start..end { running(all, now) == Int(slots[index].piece) }
  claim every now in start..=end {
    received(all, now) == after_run(received(all, start), slots[index].piece, now - start)
  }

  decreases end

  if start < end {
    keeps_running(slots, all, index, start, end - 1)
    leader_runs(slots, all, index, start, end - 1)
  }
}

// No slot's deadline comes during a run, so no piece is released while its last job is unfinished.
proof fn none_fall_due(slots: [Slot], all: [Piece], index: Int, start: Int, now: Int) {
  require can_run(all), can_go_on(slots, all, index, start, now)
  require now < start + slots[index].load.cost - slots[index].done
  claim every slot in slots { slot.due > now }

  spec own = slots[index]
  keeps_running(slots, all, index, start, now)
  slots_know_releases(slots, all, start)
  division_is_unique(received(all, now)[own.piece], own.load.cost, own.job, own.done + now - start)
  prove every slot in slots { slot.due > now } by {
    timeline.nothing_is_overdue(all, slot.piece, now)
  }
}

proof fn none_are_due(slots: [Slot], all: [Piece], now: Int) {
  require can_run(all), all_follow(slots, all, now), now >= 0
  claim every slot in slots { now + slot.load.cost - slot.done <= slot.due }

  prove every slot in slots { now + slot.load.cost - slot.done <= slot.due } by {
    timeline.nothing_is_overdue(all, slot.piece, now)
    timeline.never_late(all, slot.piece, slot.job, slot.due)
    one_tick_at_a_time(all, slot.piece, now, slot.due)
  }
}

proof fn one_tick_at_a_time(all: [Piece], index: Int, start: Int, end: Int) {
  require 0 <= index < all.size, 0 <= start <= end
  claim received(all, end)[index] <= received(all, start)[index] + end - start
  decreases end

  if start < end { one_tick_at_a_time(all, index, start, end - 1) }
}

proof fn run_is_real(slots: [Slot], all: [Piece], index: Int, run: Run) {
  require can_go_on(slots, all, index, run.start, run.end)

  spec own = slots[index]

  require run.piece == own.piece, run.job == own.job
  require if run.activity is :migration {
    own.done + run.end - run.start <= own.migration
  } else {
    own.done >= own.migration
  }

  claim run.is_in(all)

  keeps_running(slots, all, index, run.start, run.end)
  prove every now in run.start..run.end { run.is_at(all, now) } by {
    division_is_unique(
      received(all, now)[own.piece],
      own.load.cost,
      own.job,
      own.done + now - run.start,
    )
  }
}

spec fn Slot.comes_after(self, before: Slot, ticks: Int) -> Bool {
  @piece == before.piece
    and @load == before.load
    and @migration == before.migration
    and if before.done + ticks < @load.cost {
      @job == before.job and @due == before.due and @done == before.done + ticks
    } else {
      @job == before.job + 1 and @due == before.due + @load.period and @done == 0
    }
}

proof fn slots_follow_run(
  slots: [Slot],
  all: [Piece],
  index: Int,
  start: Int,
  end: Int,
  after: Slot,
) {
  require can_go_on(slots, all, index, start, end), after.comes_after(slots[index], end - start)
  claim all_follow(slots.with_item_at(index, after), all, end)

  keeps_running(slots, all, index, start, end)
  prove every other, slot in slots { other == index or slot.piece != after.piece }
}

// The totals

proof fn totals_are_real(slots: [Slot], all: [Piece], time: Int) {
  require all_follow(slots, all, time)
  claim slots.sum(slot => slot.ticks()) == received(all, time).sum()
  claim slots.sum(slot => slot.migrated()) == timeline.total_migration(all, time)

  spec order = slots.map(slot => Int(slot.piece))
  spec had = received(all, time)
  prove every slot in slots { slot.migrated() == timeline.migrated(all, slot.piece, time) }

  permutation_sum(order, range_list(0, all.size), index => timeline.migrated(all, index, time))
  permutation_sum(order, range_list(0, all.size), index => had.get(index) else 0)
  sum_same(slots, slot => slot.ticks(), slot => had.get(slot.piece) else 0)
}

spec fn Slot.ticks(self) -> Int { @job * @load.cost + @done }
spec fn Slot.migrated(self) -> Int { @job * @migration + min(@done, @migration) }
