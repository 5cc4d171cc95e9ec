// Slow and obvious versions, which the tests compare with the real code.
import ./demand { Load }

// Every period that's generated divides this.
pub const hyperperiod = 120
const periods = [4, 5, 6, 8, 10, 12, 15, 20, 24, 30, 40]

pub fn load(cost: Int, deadline: Int, period: Int) -> Load { Load { cost, deadline, period } }

// Makes a small load from any three bytes. Half of the loads are due at the end of their period.
pub fn small_load(seed: (u8, u8, u8)) -> Load {
  period = periods[Int(seed.0) % periods.size]
  deadline = if seed.1 % 2 == 0 { period } else { 1 + Int(seed.1) / 2 % period }
  Load { cost: 1 + Int(seed.2) % deadline, deadline, period }
}

// The demand test with nothing skipped. It adds up the jobs as they fall due, one tick at a time.
pub fn passes(loads: [Load]) -> Bool {
  var due = 0
  for now in 1..=2 * hyperperiod {
    for each_load in loads {
      release = now - each_load.deadline
      if release >= 0 and release % each_load.period == 0 { due += each_load.cost }
    }

    if due > now { return false }
  }

  true
}
