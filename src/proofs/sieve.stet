// Why a core that the sieve rules out really would be overloaded.
part of sieve

pub spec fn refuses(loads: [Load], load: Load) -> Bool {
  opaque

  not demand.passes(loads + [load])
}

proof fn overload_refuses(loads: [Load], load: Load, span: Int) {
  require span >= 0, demand.demand(loads, span) + demand.demand_of(load, span) > span
  claim refuses(loads, load)

  prove demand.overloads(loads + [load], span)
}

proof fn more_work_still_refuses(loads: [Load], more: Load) {
  claim every load: Load {
    if refuses(loads, load) { refuses(loads + [more], load) }
  }
}

// Spare shares

spec fn is_spare(spare: Int, loads: [Load]) -> Bool {
  whole_core - demand.total_share(loads) < (spare + 1) * (1 << 49)
}

proof fn short_spare_refuses(loads: [Load], spare: Int, probe: Probe) {
  require is_spare(spare, loads), spare < probe.spare
  claim refuses(loads, probe.load)

  demand.excess_share_fails(loads + [probe.load])
}

// Gaps

spec fn rough_time_of(ticks: Int) -> Int {
  opaque

  if not 0 <= ticks <= Int.max_value() { return 0 }
  dropped = max(ticks.bit_width() - 10, 0)
  dropped * 512 + (ticks >> dropped)
}

proof fn rough_time_keeps_order(less: Int, more: Int) {
  require 0 <= less <= more <= Int.max_value()
  claim rough_time_of(less) <= rough_time_of(more)
}

// An urgent load that's longer than the gap doesn't fit.
spec fn is_gap(gap: Int, loads: [Load]) -> Bool {
  opaque

  every load: Load {
    if load.cost == load.deadline and gap < rough_time_of(load.cost) <= u16.max_value() {
      refuses(loads, load)
    }
  }
}

proof fn pinch_leaves_gap(loads: [Load], pinch: Pinch) {
  require pinch.is_of(loads), pinch.due > 0
  claim is_gap(rough_time_of(pinch.span - pinch.due), loads)

  prove every load: Load {
    if load.cost == load.deadline
        and rough_time_of(pinch.span - pinch.due) < rough_time_of(load.cost) {
      refuses(loads, load)
    }
  } by {
    if load.cost <= pinch.span - pinch.due {
      rough_time_keeps_order(load.cost, pinch.span - pinch.due)
    }

    overload_refuses(loads, load, max(pinch.span, load.cost))
  }
}

// Lags

spec fn lag_of(load: Load) -> Int { load.cost * load.deadline / load.period + 1 }
spec fn total_lag(loads: [Load]) -> Int { loads.sum(load => lag_of(load)) }

spec fn is_lag(lag: Int, loads: [Load], coarse: Int) -> Bool {
  lag == u16.max_value() or (lag - 2) * 2 * coarse >= total_lag(loads)
}

proof fn demand_keeps_up(load: Load, span: Int) {
  require span >= 0
  claim demand.demand_of(load, span) * whole_core >= demand.share_of(load) * (span - load.deadline)
  claim lag_of(load) * whole_core >= demand.share_of(load) * load.deadline

  spec share = demand.share_of(load)
  spec jobs = (span + load.period - load.deadline) / load.period
  prove demand.demand_of(load, span) == jobs * load.cost
  mul_monotonic(span - load.deadline, jobs * load.period, share)
  mul_monotonic(share * load.period, whole_core * load.cost, jobs)
  mul_monotonic(share * load.period, whole_core * load.cost, load.deadline)
  prove share * load.deadline * load.period <= lag_of(load) * whole_core * load.period
}

proof fn demand_trails_by_lag(loads: [Load], span: Int) {
  require span >= 0
  claim (demand.demand(loads, span) + total_lag(loads)) * whole_core
    >= demand.total_share(loads) * span

  if loads.last() is some(last) {
    demand_trails_by_lag(loads[..loads.size - 1], span)
    demand_keeps_up(last, span)
  }
}

proof fn late_job_refuses(loads: [Load], spare: u16, lag: u16, coarse: Int, probe: Probe) {
  require is_spare(spare, loads), is_lag(lag, loads, coarse), coarse >= 1, probe.is_coarse(coarse)
  require probe.coarse_cost - lag > spare * probe.coarse_deadline / 65_536
  claim refuses(loads, probe.load)

  spec deadline = probe.load.deadline
  demand_trails_by_lag(loads, deadline)
  mul_monotonic(whole_core - demand.total_share(loads), (spare + 1) * (1 << 49), deadline)
  mul_monotonic(deadline, probe.coarse_deadline * coarse, spare + 1)
  overload_refuses(loads, probe.load, deadline)
}

// Idle time in a long pinch

spec fn is_idle(span: Int, idle: Int, loads: [Load]) -> Bool {
  opaque

  every load: Load {
    if demand.share_of(load) * (span - load.deadline) > idle * whole_core { refuses(loads, load) }
  }
}

proof fn pinch_leaves_idle(loads: [Load], pinch: Pinch, span: Int, idle: Int) {
  require pinch.is_of(loads), span <= pinch.span, pinch.span - pinch.due <= idle
  claim is_idle(span, idle, loads)

  prove every load: Load {
    if demand.share_of(load) * (span - load.deadline) > idle * whole_core { refuses(loads, load) }
  } by {
    demand_keeps_up(load, pinch.span)
    overload_refuses(loads, load, pinch.span)
  }
}

proof fn large_share_refuses(loads: [Load], span: u16, idle: u16, coarse: Int, probe: Probe) {
  require is_idle(span * coarse, idle * 2 * coarse, loads), coarse >= 1, probe.is_coarse(coarse)
  require max(span - probe.coarse_deadline, 0) * probe.spare / 65_536 > idle
  claim refuses(loads, probe.load)

  spec length = span - probe.coarse_deadline
  mul_monotonic((idle + 1) * 65_536, length * probe.spare, coarse)
  product_grows(
    probe.spare * (1 << 49),
    length * coarse,
    probe.share,
    span * coarse - probe.load.deadline,
  )
}

// A core's lane in its group

spec data Facts { spare: u16, gap: u16, lag: u16, span: u16, idle: u16 }

spec fn Group.facts(self, lane: masks.Lane64) -> Facts {
  Facts {
    spare: @spares[lane],
    gap: @gaps[lane],
    lag: @lags[lane],
    span: @spans[lane],
    idle: @idles[lane],
  }
}

spec fn Facts.are_of(self, loads: [Load], coarse: Int) -> Bool {
  opaque

  is_spare(@spare, loads)
    and is_gap(@gap, loads)
    and is_lag(@lag, loads, coarse)
    and is_idle(@span * coarse, @idle * 2 * coarse, loads)
}

spec fn Facts.leave_room(self, probe: Probe) -> Bool {
  @spare >= probe.spare
    and @gap >= probe.gap
    and probe.coarse_cost - @lag <= @spare * probe.coarse_deadline / 65_536
    and max(@span - probe.coarse_deadline, 0) * probe.spare / 65_536 <= @idle
}

spec fn Probe.is_coarse(self, coarse: Int) -> Bool {
  @coarse_cost * 2 * coarse <= @load.cost and @load.deadline <= @coarse_deadline * coarse
}

proof fn no_room_refuses(loads: [Load], facts: Facts, coarse: Int, probe: Probe) {
  require facts.are_of(loads, coarse), coarse >= 1, probe.is_coarse(coarse)
  claim facts.leave_room(probe) or refuses(loads, probe.load)

  if facts.spare < probe.spare {
    short_spare_refuses(loads, facts.spare, probe)
  } else if facts.gap < probe.gap {
    // Only an urgent load has a gap, and the core's own says that it doesn't fit.
    prove refuses(loads, probe.load)
  } else if probe.coarse_cost - facts.lag > facts.spare * probe.coarse_deadline / 65_536 {
    late_job_refuses(loads, facts.spare, facts.lag, coarse, probe)
  } else if not facts.leave_room(probe) {
    large_share_refuses(loads, facts.span, facts.idle, coarse, probe)
  }
}

proof fn facts_follow_load(loads: [Load], load: Load, before: Facts, after: Facts, coarse: Int) {
  require before.are_of(loads, coarse), coarse >= 1, is_spare(after.spare, loads + [load])
  require after.gap == before.gap, after.span == before.span, after.idle == before.idle
  require after.lag == min(before.lag + (lag_of(load) - 1) / (2 * coarse) + 1, u16.max_value())
  claim after.are_of(loads + [load], coarse)

  more_work_still_refuses(loads, load)
}

// A core's latest pinches

spec fn Pinches.are_of(self, loads: [Load], unit: Int) -> Bool {
  opaque

  every k in 0..pinches_per_core { @dues[k] * unit <= demand.demand(loads, @spans[k] * unit) }
}

proof fn pinches_follow_load(loads: [Load], load: Load, known: Pinches, unit: Int) {
  require known.are_of(loads, unit)
  claim known.are_of(loads + [load], unit)
}

spec fn Probe.is_fine(self, unit: Int) -> Bool {
  @cost * unit <= @load.cost
    and @load.deadline <= @deadline * unit
    and @load.period <= @period * unit
}

spec fn Probe.is_stopped(self, span: Int, due: Int) -> Bool {
  jobs = (span + @lead) * @reciprocal / (1 << 31)
  due + jobs * @cost > span or due + jobs * @cost + @cost > max(span, jobs * @period + @deadline)
}

proof fn jobs_fall_due(probe: Probe, unit: Int, jobs: Int, span: Int) {
  require probe.is_fine(unit), unit >= 1, jobs >= 0, span >= 0
  require (jobs - 1) * probe.period + probe.deadline <= span
  claim jobs * probe.cost * unit <= demand.demand_of(probe.load, span * unit)

  if jobs > 0 {
    spec load = probe.load
    mul_monotonic((jobs - 1) * probe.period + probe.deadline, span, unit)
    prove jobs <= (span * unit - load.deadline) / load.period + 1
  }
}

proof fn pinch_refuses(loads: [Load], span: Int, due: Int, unit: Int, probe: Probe) {
  require span >= 0, due * unit <= demand.demand(loads, span * unit), unit >= 1
  require probe.is_fine(unit), probe.is_stopped(span, due)
  claim refuses(loads, probe.load)

  spec jobs = (span + probe.lead) * probe.reciprocal / (1 << 31)
  if due + jobs * probe.cost > span {
    mul_monotonic(jobs * (1 << 31), (span + probe.lead) * probe.reciprocal, probe.period)
    jobs_fall_due(probe, unit, jobs, span)
    overload_refuses(loads, probe.load, span * unit)
  } else {
    spec stretched = max(span, jobs * probe.period + probe.deadline)
    jobs_fall_due(probe, unit, jobs + 1, stretched)
    demand.demand_grows(loads, span * unit, stretched * unit)
    overload_refuses(loads, probe.load, stretched * unit)
  }
}

// The whole sieve

spec fn Sieve.unit(self) -> Int { 1 << @unit_bits }
spec fn Sieve.coarse(self) -> Int { 1 << @coarse_bits }

// The probe is in this sieve's units.
pub spec fn Sieve.can_read(self, probe: Probe) -> Bool {
  probe.is_fine(@unit()) and probe.is_coarse(@coarse())
}

proof fn ruled_out_refuses(sieve: Sieve, probe: Probe) {
  require sieve.can_read(probe)
  claim every index, loads in sieve.loads {
    sieve.groups[index / group_size].facts(index % group_size).leave_room(probe)
      or refuses(loads, probe.load)
  } by {
    no_room_refuses(
      loads,
      sieve.groups[index / group_size].facts(index % group_size),
      sieve.coarse(),
      probe,
    )
  }
}

proof fn short_spares_refuse(sieve: Sieve, probe: Probe) {
  claim every index, loads in sieve.loads {
    sieve.groups[index / group_size].spares[index % group_size] >= probe.spare
      or refuses(loads, probe.load)
  } by {
    spec facts = sieve.groups[index / group_size].facts(index % group_size)
    if facts.spare < probe.spare { short_spare_refuses(loads, facts.spare, probe) }
  }
}
