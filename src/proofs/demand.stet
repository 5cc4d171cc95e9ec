// Why the demand test's shortcuts give the same answer as a test of every span.
part of demand

pub spec fn share_of(load: Load) -> Int { whole_core * load.cost / load.period }
pub spec fn backlog_of(load: Load) -> Int { (share_of(load) + 1) * (load.period - load.deadline) }
pub spec fn total_share(loads: [Load]) -> Int { loads.sum(load => share_of(load)) }
pub spec fn total_backlog(loads: [Load]) -> Int { loads.sum(load => backlog_of(load)) }
pub spec fn spare_of(loads: [Load]) -> Int { whole_core - (total_share(loads) + loads.size) }

pub spec fn backlog_horizon(loads: [Load]) -> Int { total_backlog(loads) / max(spare_of(loads), 1) }

pub spec fn passes_between(loads: [Load], low: Int, high: Int) -> Bool {
  every span in low..=high { demand(loads, span) <= span }
}

pub spec fn passes_up_to(loads: [Load], high: Int) -> Bool { passes_between(loads, 0, high) }

pub proof fn more_work_never_helps(loads: [Load], more: Load, extra: Load) {
  claim if passes(loads + [more] + [extra]) { passes(loads + [extra]) }
}

pub proof fn demand_grows(loads: [Load], shorter: Int, span: Int) {
  require shorter <= span
  claim demand(loads, shorter) <= demand(loads, span)
}

pub proof fn passes_alone(load: Load) { claim passes([load]) }

// Taking the same time off a load's cost and its deadline never makes it harder to place.
pub proof fn trimmed_load_fits(loads: [Load], load: Load, trimmed: Load) {
  spec trim = load.cost - trimmed.cost

  require trim >= 0, trimmed.deadline == load.deadline - trim, trimmed.period == load.period
  require passes(loads + [load])

  claim passes(loads + [trimmed])

  prove every span: Span {
    if span.ticks >= 0 { demand(loads + [trimmed], span.ticks) <= span.ticks }
  } by {
    demand_grows(loads, span.ticks, span.ticks + trim)
    prove demand(loads + [load], span.ticks + trim) <= span.ticks + trim
    prove span.ticks < trimmed.deadline
      or demand_of(trimmed, span.ticks) + trim <= demand_of(load, span.ticks + trim)
  }
}

// Skipping checkpoints

pub proof fn passes_before_first_deadline(loads: [Load], extra: Load) {
  claim if passes(loads) { passes_up_to(loads + [extra], extra.deadline - 1) }
}

pub proof fn skip_is_safe(loads: [Load], span: Int) {
  claim passes_between(loads, demand(loads, span), span)
}

// Shares: demand stays between two straight lines

pub proof fn one_demand_below_line(load: Load, span: Int) {
  require span >= 0
  claim demand_of(load, span) * whole_core <= (share_of(load) + 1) * span + backlog_of(load)

  spec jobs = (span + load.period - load.deadline) / load.period
  prove jobs >= 0, demand_of(load, span) == jobs * load.cost
  prove load.cost * whole_core <= (share_of(load) + 1) * load.period
  prove jobs * load.period <= span + load.period - load.deadline
}

proof fn demand_below_line(loads: [Load], span: Int) {
  require span >= 0
  claim demand(loads, span) * whole_core
    <= (total_share(loads) + loads.size) * span + total_backlog(loads)

  if loads.last() is some(last) {
    demand_below_line(loads[..loads.size - 1], span)
    one_demand_below_line(last, span)
  }
}

pub proof fn backlog_sets_horizon(loads: [Load], spare: Int, horizon: Int) {
  require spare > 0, spare == whole_core - (total_share(loads) + loads.size)
  require horizon == total_backlog(loads) / spare
  claim if passes_up_to(loads, horizon) { passes(loads) }

  prove every span: Span {
    if span.ticks >= 0 and span.ticks > horizon { demand(loads, span.ticks) <= span.ticks }
  } by {
    demand_below_line(loads, span.ticks)
    prove total_backlog(loads) <= spare * span.ticks
  }
}

proof fn one_demand_above_line(load: Load, scale: Int) {
  require scale >= 0
  claim demand_of(load, scale * whole_core) >= scale * share_of(load) - load.cost

  spec jobs = scale * whole_core / load.period
  prove demand_of(load, scale * whole_core) >= jobs * load.cost
  prove scale * share_of(load) * load.period <= scale * whole_core * load.cost
  prove scale * whole_core * load.cost <= (jobs + 1) * load.cost * load.period
}

proof fn demand_above_line(loads: [Load], scale: Int) {
  require scale >= 0
  claim demand(loads, scale * whole_core)
    >= scale * total_share(loads) - loads.sum(load => load.cost)

  if loads.last() is some(last) {
    demand_above_line(loads[..loads.size - 1], scale)
    one_demand_above_line(last, scale)
  }
}

pub proof fn excess_share_fails(loads: [Load]) {
  require total_share(loads) > whole_core
  claim not passes(loads)

  spec scale = loads.sum(load => load.cost) + 1
  demand_above_line(loads, scale)
}

// Cycles: demand repeats after any common multiple of the periods

pub spec fn is_cycle(loads: [Load], length: Int) -> Bool {
  length >= 1 and every load in loads { length % load.period == 0 }
}

spec fn divides_every_cycle(length: Int, loads: [Load]) -> Bool {
  every other: Span {
    if is_cycle(loads, other.ticks) { length >= 1 and other.ticks % length == 0 }
  }
}

proof fn one_demand_repeats(load: Load, length: Int, span: Int) {
  require length >= 1, length % load.period == 0, span >= 0
  claim demand_of(load, length) == length / load.period * load.cost
  claim demand_of(load, span + length) == demand_of(load, span) + demand_of(load, length)
}

proof fn demand_repeats(loads: [Load], length: Int, span: Int) {
  require is_cycle(loads, length), span >= 0
  claim demand(loads, span + length) == demand(loads, span) + demand(loads, length)

  if loads.last() is some(last) {
    demand_repeats(loads[..loads.size - 1], length, span)
    one_demand_repeats(last, length, span)
  }
}

proof fn passes_in_later_cycle(loads: [Load], length: Int, span: Int) {
  require is_cycle(loads, length), passes_up_to(loads, length), span >= 0
  claim demand(loads, span) <= span
  decreases span

  if span > length {
    passes_in_later_cycle(loads, length, span - length)
    demand_repeats(loads, length, span - length)
  }
}

proof fn cycle_is_horizon(loads: [Load], length: Int) {
  require is_cycle(loads, length)
  claim if passes_up_to(loads, length) { passes(loads) }

  if passes_up_to(loads, length) {
    prove every span: Span {
      if span.ticks >= 0 { demand(loads, span.ticks) <= span.ticks }
    } by {
      passes_in_later_cycle(loads, length, span.ticks)
    }
  }
}

// The exact sum of the shares, which is the same over any cycle

pub spec fn product(loads: [Load]) -> Int {
  claim result >= 1

  last = loads.last() else return 1
  product(loads[..loads.size - 1]) * last.period
}

spec fn fits_in_product(loads: [Load]) -> Bool { demand(loads, product(loads)) <= product(loads) }

pub proof fn product_is_cycle(loads: [Load]) {
  claim is_cycle(loads, product(loads))

  if loads.last() is some(last) {
    spec earlier = loads[..loads.size - 1]
    product_is_cycle(earlier)
  }
}

proof fn demand_of_cycles(loads: [Load], length: Int, count: Int) {
  require is_cycle(loads, length), count >= 1
  claim demand(loads, count * length) == count * demand(loads, length)
  decreases count

  if count > 1 {
    demand_of_cycles(loads, length, count - 1)
    demand_repeats(loads, length, (count - 1) * length)
  }
}

proof fn cycle_stands_for_product(loads: [Load], length: Int) {
  require is_cycle(loads, length)
  claim if demand(loads, length) <= length { fits_in_product(loads) }

  product_is_cycle(loads)
  demand_of_cycles(loads, length, product(loads))
  demand_of_cycles(loads, product(loads), length)
}

proof fn next_fraction(earlier: [Load], load: Load, length: Int, shared: Int) {
  require is_cycle(earlier, length), shared == load.period.gcd(length % load.period)

  spec factor = load.period / shared
  claim is_cycle(earlier + [load], length * factor)
  claim demand(earlier + [load], length * factor)
    == demand(earlier, length) * factor + length / shared * load.cost

  prove length % shared == 0
  prove length * factor == length / shared * load.period
  demand_of_cycles(earlier, length, factor)
  one_demand_repeats(load, length * factor, 0)
}

proof fn next_cycle_is_least(loads: [Load], index: Int, length: Int, shared: Int) {
  require 0 <= index < loads.size, length >= 1, divides_every_cycle(length, loads)

  spec period = loads[index].period

  require shared == period.gcd(length % period)

  claim divides_every_cycle(length * (period / shared), loads)

  prove every other: Span {
    if is_cycle(loads, other.ticks) { other.ticks % (length * (period / shared)) == 0 }
  } by {
    least_multiple_divides(length, period, other.ticks)
  }
}

// With no early deadlines, the shares alone decide

proof fn one_demand_in_proportion(load: Load, length: Int, span: Int) {
  require load.deadline == load.period, length >= 1, length % load.period == 0, span >= 0
  claim demand_of(load, span) * length <= demand_of(load, length) * span

  one_demand_repeats(load, length, 0)
  prove demand_of(load, span) == span / load.period * load.cost
  prove demand_of(load, span) * length
    == demand_of(load, length) * (span / load.period * load.period)
}

proof fn demand_in_proportion(loads: [Load], length: Int, span: Int) {
  require total_backlog(loads) == 0, is_cycle(loads, length), span >= 0
  claim demand(loads, span) * length <= demand(loads, length) * span

  if loads.last() is some(last) {
    demand_in_proportion(loads[..loads.size - 1], length, span)
    one_demand_in_proportion(last, length, span)
  }
}

proof fn passes_without_backlog(loads: [Load]) {
  require total_backlog(loads) == 0
  require total_share(loads) + loads.size < whole_core or fits_in_product(loads)
  claim passes(loads)

  product_is_cycle(loads)
  prove every span: Span {
    if span.ticks >= 0 { demand(loads, span.ticks) <= span.ticks }
  } by {
    if fits_in_product(loads) {
      demand_in_proportion(loads, product(loads), span.ticks)
    } else {
      demand_below_line(loads, span.ticks)
    }
  }
}

// A core that passes has time to run each load at a steady rate

pub spec fn work_at_rate(load: Load, span: Int) -> Int { span * load.cost / load.period }

proof fn rates_in_proportion(loads: [Load], length: Int, span: Int) {
  require is_cycle(loads, length), span >= 0
  claim loads.sum(load => work_at_rate(load, span)) * length <= demand(loads, length) * span

  if loads.last() is some(last) {
    rates_in_proportion(loads[..loads.size - 1], length, span)
    one_demand_repeats(last, length, 0)
    mul_monotonic(work_at_rate(last, span) * last.period, span * last.cost, length / last.period)
  }
}

pub proof fn rates_fit(loads: [Load], span: Int) {
  require passes(loads), span >= 0
  claim loads.sum(load => work_at_rate(load, span)) <= span

  product_is_cycle(loads)
  rates_in_proportion(loads, product(loads), span)
}
