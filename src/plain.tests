// Slow and obvious versions, which the tests compare with the real code.
import ./demand { Core, Load }
import ./pieces { Rest }
import ./samples { hyperperiod, load }
import ./workload { Task }

// The demand test with nothing skipped. It adds up the jobs as they fall due, one tick at a time.
// Every period has to divide the samples' hyperperiod.
pub fn passes(loads: [Load]) -> Bool {
  var due = 0
  for now in 1..=2 * hyperperiod {
    for each_load in loads {
      release = now - each_load.deadline
      if release >= 0 and release % each_load.period == 0 { due += each_load.cost }
    }

    if due > now { return false }
  }

  true
}

// How many checkpoints the plain test needs to show that the load fits, or none if it doesn't.
pub fn checkpoints_needed(core: Core, extra: Load) -> Int? {
  var needed = 0
  verdict = demand.scan(core.loads, extra, try core.horizon(extra), 1_000_000, _ => { needed += 1 })
  if verdict is :fits { needed } else { none }
}

// Tries every handoff on every pair of cores, and returns the latest that works.
pub fn latest_handoff(cores: [Core], task: Task) -> Int? {
  Load { cost, deadline, period } = task.load
  if cost + task.migration > deadline { return none }
  for handoff in reverse 1..cost {
    first = load(handoff, handoff, period)
    remainder = load(cost - handoff + task.migration, deadline - handoff, period)
    for from, sender in cores {
      if not passes(sender.loads + [first]) { continue }
      for to, receiver in cores {
        if to != from and passes(receiver.loads + [remainder]) { return handoff }
      }
    }
  }

  none
}

// Whether there's a handoff and a pair of cores that the tests at this effort don't rule out.
pub fn has_open_split(cores: [Core], task: Task, allowed: Size) -> Bool {
  rest = Rest.new(task, 2)
  if not rest.can_split() { return false }
  for handoff in 1..task.load.cost {
    remainder = rest.remainder_load(handoff)
    for from, sender in cores {
      if sender.verdict_on(rest.urgent_load(handoff), allowed) is :overloaded(_) { continue }
      for to, receiver in cores {
        if to != from and receiver.verdict_on(remainder, allowed) is not :overloaded(_) {
          return true
        }
      }
    }
  }

  false
}

// The core and the cost of each piece.
pub type Turns = List<(Int, Int)>

// Splits a leftover by the rules alone, trying every length on every core.
pub fn split_by_the_rules(cores: [Core], task: Task, limit: Int) -> Turns? {
  var done: Turns = [], work: Int = task.load.cost, time: Int = task.load.deadline
  for _ in 2..=limit {
    paid = if done.is_empty() { 0 } else { task.migration }
    free = List.filled_by(cores.size, k => k).filter(core => done.all(turn => turn.0 != core))
    var longest: (Int, Int)? = none
    for own in reverse 1..work {
      (cost, left) = (paid + own, task.migration + work - own)
      if cost + left > time { return none }
      for from in free {
        if not passes(cores[from].loads + [load(cost, cost, task.load.period)]) { continue }
        if longest is none { longest = (from, cost) }
        remainder = load(left, time - cost, task.load.period)
        for to in free {
          if to != from and passes(cores[to].loads + [remainder]) {
            return done + [(from, cost), (to, left)]
          }
        }
      }
    }

    urgent = try longest
    done.push(urgent)
    (work, time) = (work - (urgent.1 - paid), time - urgent.1)
  }

  none
}
