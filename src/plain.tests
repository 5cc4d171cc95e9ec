// Slow and obvious versions, which the tests compare with the real code.
import ./demand { Core, Load }
import ./samples { hyperperiod }

// The demand test with nothing skipped. It adds up the jobs as they fall due, one tick at a time.
// Every period has to divide the samples' hyperperiod.
pub fn passes(loads: [Load]) -> Bool {
  var due = 0
  for now in 1..=2 * hyperperiod {
    for each_load in loads {
      release = now - each_load.deadline
      if release >= 0 and release % each_load.period == 0 { due += each_load.cost }
    }

    if due > now { return false }
  }

  true
}

// How many checkpoints the plain test needs to show that the load fits, or none if it doesn't.
pub fn checkpoints_needed(core: Core, extra: Load) -> Int? {
  var needed = 0
  finding = demand.scan(core.loads, extra, try core.horizon(extra), 1_000_000, _ => { needed += 1 })
  if finding is :safe { needed } else { none }
}
