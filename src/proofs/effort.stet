// How many checkpoints the demand test looks at, which the shortcuts have to bound.
part of demand

pub spec fn next_checkpoint(loads: [Load], span: Int) -> Int { min(demand(loads, span), span) - 1 }

// The checkpoints of one walk, from `start` down to just above `floor`.
pub spec fn walk_length(loads: [Load], start: Int, floor: Int) -> Int {
  claim result >= 0
  decreases start - floor

  if start <= floor { 0 } else { 1 + walk_length(loads, next_checkpoint(loads, start), floor) }
}

// The checkpoints of all the windows that follow `cleared`.
pub spec fn scan_length(loads: [Load], cleared: Int, horizon: Int) -> Int {
  claim result >= 0
  decreases horizon - cleared

  if not 0 <= cleared < horizon { return 0 }
  end = min(2 * cleared + 1, horizon)
  walk_length(loads, end, cleared) + scan_length(loads, end, horizon)
}

pub proof fn walks_grow(loads: [Load], lower: Int, start: Int, floor: Int) {
  require lower <= start
  claim walk_length(loads, lower, floor) <= walk_length(loads, start, floor)
  decreases start - floor

  if lower > floor {
    walks_grow(loads, next_checkpoint(loads, lower), next_checkpoint(loads, start), floor)
  }
}

// Cutting a walk in two saves no checkpoint, and costs one at most.
pub proof fn walk_splits(loads: [Load], start: Int, middle: Int, floor: Int) {
  require floor <= middle

  spec apart = walk_length(loads, start, middle) + walk_length(loads, middle, floor)
  claim walk_length(loads, start, floor) <= apart
  claim if middle <= start { apart <= walk_length(loads, start, floor) + 1 }

  decreases start - floor

  spec next = next_checkpoint(loads, start)
  if start <= middle {} else { walk_splits(loads, next, middle, floor) }
}

pub proof fn scans_grow(loads: [Load], cleared: Int, nearer: Int, horizon: Int) {
  require nearer <= horizon
  claim scan_length(loads, cleared, nearer) <= scan_length(loads, cleared, horizon)
  decreases horizon - cleared

  if 0 <= cleared < nearer {
    walks_grow(loads, min(2 * cleared + 1, nearer), min(2 * cleared + 1, horizon), cleared)
    if 2 * cleared + 1 < nearer { scans_grow(loads, 2 * cleared + 1, nearer, horizon) }
  }
}

proof fn each_window_costs_one(loads: [Load], cleared: Int, horizon: Int, windows: Int) {
  require cleared >= 0, 0 <= windows < max_windows, horizon < (cleared + 1) * (1 << windows)

  spec walk = walk_length(loads, horizon, cleared)
  claim walk <= scan_length(loads, cleared, horizon) <= walk + windows

  decreases windows

  if cleared < horizon {
    spec end = min(2 * cleared + 1, horizon)
    walk_splits(loads, horizon, end, cleared)
    if end < horizon { each_window_costs_one(loads, end, horizon, windows - 1) }
  }
}

pub proof fn scan_is_nearly_a_walk(loads: [Load], cleared: Int, horizon: Int) {
  require cleared >= 0, horizon <= max_horizon

  spec walk = walk_length(loads, horizon, cleared)
  claim walk <= scan_length(loads, cleared, horizon) < walk + max_windows

  each_window_costs_one(loads, cleared, horizon, max_windows - 1)
}

// The least common multiple of the periods, or else some number that's beyond max_horizon.
pub spec fn cycle_of(loads: [Load], extra: Load) -> Int {
  claim result >= 1

  last = loads.last() else return extra.period
  known = cycle_of(loads[..loads.size - 1], extra)
  if known > max_horizon or known % last.period == 0 {
    known
  } else {
    known * (last.period / known.gcd(last.period))
  }
}

proof fn long_cycle_stays(loads: [Load], extra: Load, count: Int) {
  require 0 <= count <= loads.size
  claim if cycle_of(loads[..count], extra) > max_horizon { cycle_of(loads, extra) > max_horizon }

  if count < loads.size { long_cycle_stays(loads[..loads.size - 1], extra, count) }
}

proof fn cycle_divides_others(loads: [Load], extra: Load, other: Int) {
  require is_cycle(loads + [extra], other)
  claim other % cycle_of(loads, extra) == 0

  if loads.last() is some(last) {
    spec earlier = loads[..loads.size - 1]
    cycle_divides_others(earlier, extra, other)
    least_multiple_divides(cycle_of(earlier, extra), last.period, other)
  }
}

// `a` may be beyond 64 bits, so `gcd` is only given its remainder.
proof fn least_multiple_divides(a: Int, b: Int, n: Int) {
  require a >= 1, b >= 1, n >= 1, n % a == 0, n % b == 0
  claim n % (a * (b / b.gcd(a % b))) == 0

  spec g = b.gcd(a % b)
  spec count = euclid_count(b, a % b, a * b, n, n / a, n / b - a / b * (n / a))
  prove count * (a * (b / g)) * g == n * g
  division_is_unique(n, a * (b / g), count, 0)
}

// If a * n and b * n are whole numbers of a unit, so is each step of Euclid's algorithm times n.
spec fn euclid_count(a: Int, b: Int, unit: Int, n: Int, in_a: Int, in_b: Int) -> Int {
  require a >= 1, b >= 0, in_a * unit == a * n, in_b * unit == b * n
  claim result * unit == a.gcd(b) * n
  decreases b

  if b == 0 { in_a } else { euclid_count(b, a % b, unit, n, in_b, in_a - a / b * in_b) }
}
