// Why a sweep by an upper bound counts no more checkpoints than a plain walk takes.
part of sweep

// The most that rounding up a load's share can add to its tooth.
pub spec fn drift(span: Int) -> Int { span + demand.max_ticks }

// The least that a tooth can seem to be, with its phase running behind and its share rounded up.
spec fn trimmed_tooth(load: Load, span: Int) -> Int {
  true_tooth(load, span) - phase_error * load.cost * (1 << 48) - drift(span)
}

spec fn trimmed_teeth(loads: [Load], span: Int) -> Int {
  loads.sum(load => trimmed_tooth(load, span))
}

proof fn trimming_adds_up(loads: [Load], span: Int) {
  claim trimmed_teeth(loads, span)
    == true_teeth(loads, span)
      - phase_error * total_cost(loads) * (1 << 48)
      - loads.size * drift(span)
}

proof fn tooth_is_low(load: Load, span: Int) {
  require 0 <= span < max_time
  claim true_tooth(load, span) <= load.cost * whole_core + drift(span)

  spec time = span + load.period - load.deadline
  spec jobs = time / load.period
  spec share = demand.share_of(load)
  prove demand.demand_of(load, span) == jobs * load.cost
  mul_monotonic(time, (jobs + 1) * load.period, share)
  mul_monotonic(share * load.period, whole_core * load.cost, jobs + 1)
}

pub proof fn teeth_are_low(loads: [Load], span: Int) {
  require 0 <= span < max_time
  claim true_teeth(loads, span) <= total_cost(loads) * whole_core + loads.size * drift(span)

  if loads.last() is some(last) {
    teeth_are_low(loads[..loads.size - 1], span)
    tooth_is_low(last, span)
  }
}

// A phase that's behind has wrapped no more often than the true one.
proof fn late_phase_is_high(unwrapped: Int, load: Load, span: Int) {
  require 0 <= span < max_time, sawtooth.is_ahead(unwrapped + phase_error, load, span)
  claim trimmed_tooth(load, span) <= unwrapped.floor_mod(65_536) * load.cost * (1 << 48)

  spec time = span + load.period - load.deadline
  spec jobs = time / load.period
  spec rate = rate_of(load)
  spec phase = unwrapped.floor_mod(65_536)
  prove rate >= 1, rate * load.period <= whole_turn <= (rate + 1) * load.period
  mul_monotonic(rate * load.period, whole_turn, jobs + 1)
  mul_monotonic(time + 1, (jobs + 1) * load.period, rate)
  prove phase >= unwrapped - jobs * 65_536
  mul_monotonic((rate + 1) * time - jobs * whole_turn, (phase + phase_error) * (1 << 64), load.cost)
  mul_monotonic(demand.share_of(load) * 65_536, (rate + 1) * load.cost, time)
  prove demand.demand_of(load, span) == jobs * load.cost
}

proof fn weighing_loses_little(phase: Int, weight: Int, scale: Int, least: Int) {
  require 0 <= phase < 65_536, weight >= 0, scale >= 0, least <= (weight + 1) * scale
  claim phase * least <= (phase * weight / 65_536 + 2) * scale * 65_536

  mul_monotonic(phase * (weight + 1), (phase * weight / 65_536 + 2) * 65_536, scale)
}

proof fn tooth_is_high(
  tooth: Tooth,
  load: Load,
  start: Int,
  unit: Int,
  cost_unit: Int,
  distance: Int,
) {
  require tooth.follows(load, start, unit, cost_unit, 0), unit >= 1, cost_unit >= 1
  require 0 <= distance < 1 << 31, distance * unit <= start < max_time
  claim trimmed_tooth(load, start - distance * unit)
    <= (tooth.height(distance) + 2) * cost_unit * (1 << 51)

  spec unwrapped = tooth.unwrapped(load, start, unit, distance)
  phase_keeps_up(tooth, load, start, unit, cost_unit, 0, distance)
  late_phase_is_high(unwrapped, load, start - distance * unit)
  weighing_loses_little(unwrapped.floor_mod(65_536), tooth.weight, cost_unit, load.cost * (1 << 13))
}

// Groups of teeth

proof fn total_is_high(
  group: Group,
  loads: [Load],
  start: Int,
  unit: Int,
  cost_unit: Int,
  distance: Int,
  count: Int,
) {
  require group.follows(loads, start, unit, cost_unit, 0), unit >= 1, cost_unit >= 1
  require 0 <= distance < 1 << 31, distance * unit <= start < max_time
  require 0 <= count <= group_size
  claim group.total(count, distance) >= 0
  claim trimmed_teeth(loads[..min(count, loads.size)], start - distance * unit)
    <= (group.total(count, distance) + 2 * count) * cost_unit * (1 << 51)
  decreases count

  if count > 0 {
    spec tooth = group.teeth[count - 1]
    total_is_high(group, loads, start, unit, cost_unit, distance, count - 1)
    if loads.get(count - 1) is some(load) {
      tooth_is_high(tooth, load, start, unit, cost_unit, distance)
    }
  }
}

spec fn Group.rounding(self) -> Int { 2 * group_size * (1 << 15) / (1 << @shift) + 2 }
spec fn rounding_of(groups: [Group]) -> Int { groups.sum(group => group.rounding()) }

spec fn Group.is_above(self, loads: [Load], start: Int, unit: Int) -> Bool {
  every distance in 0..1 << 31 {
    if distance * unit <= start {
      trimmed_teeth(loads, start - distance * unit)
        <= (@height(distance) + @rounding()) * unit * (1 << 60)
    }
  }
}

proof fn group_is_high(group: Group, loads: [Load], start: Int, unit: Int, cost_unit: Int) {
  require group.follows(loads, start, unit, cost_unit, 0), unit >= 1, cost_unit >= 1
  require start < max_time, loads.size <= group_size
  require (1 << group.shift) * cost_unit == unit * (1 << 24)
  claim group.is_above(loads, start, unit)

  prove every distance in 0..1 << 31 {
    if distance * unit <= start {
      trimmed_teeth(loads, start - distance * unit)
        <= (group.height(distance) + group.rounding()) * unit * (1 << 60)
    }
  } by {
    total_is_high(group, loads, start, unit, cost_unit, distance, group_size)
  }
}

spec fn are_above(groups: [Group], loads: [Load], start: Int, unit: Int) -> Bool {
  groups.size * group_size >= loads.size
    and every number, group in groups { group.is_above(group_of(loads, number), start, unit) }
}

proof fn groups_are_high(
  groups: [Group],
  loads: [Load],
  start: Int,
  unit: Int,
  distance: Int,
  count: Int,
) {
  require are_above(groups, loads, start, unit), 0 <= count <= groups.size
  require 0 <= distance < 1 << 31, distance * unit <= start
  claim trimmed_teeth(loads[..min(count * group_size, loads.size)], start - distance * unit)
    <= (height_of(groups[..count], distance) + rounding_of(groups[..count])) * unit * (1 << 60)
  decreases count

  if count > 0 {
    spec group = groups[count - 1]
    spec span = start - distance * unit
    groups_are_high(groups, loads, start, unit, distance, count - 1)
    prove group.is_above(group_of(loads, count - 1), start, unit)
    prove trimmed_teeth(group_of(loads, count - 1), span)
      <= (group.height(distance) + group.rounding()) * unit * (1 << 60)
  }
}

// One lane

// With the few teeth, this many ticks are more than the slack of any span up to `highest`.
spec fn is_ceiling(ticks: Int, few: [Load], all: [Load], highest: Int) -> Bool {
  every span in 0..=highest {
    (span - demand.demand(all, span) + 1) * whole_core
      <= ticks * whole_core + trimmed_teeth(few, span)
  }
}

proof fn line_gives_ceiling(
  ticks: Int,
  few: [Load],
  all: [Load],
  line: Line,
  other_cost: Int,
  highest: Int,
) {
  require leaves_out(few, all, other_cost, highest), line.is_of(all), 0 <= highest < max_time
  require (ticks - line.height(highest) - sawtooth.line_error - other_cost) * 65_536
    >= total_cost(all) * phase_error
  claim is_ceiling(ticks, few, all, highest)

  prove every span in 0..=highest {
    (span - demand.demand(all, span) + 1) * whole_core
      <= ticks * whole_core + trimmed_teeth(few, span)
  } by {
    sawtooth.slack_is_line_plus_teeth(all, span)
    trimming_adds_up(few, span)
  }
}

// If a lane moves from this distance, it goes at least as far as a plain walk would.
spec fn is_long_step(
  stretch: Stretch,
  all: [Load],
  unit: Int,
  groups: [Group],
  base: Int,
  end: Int,
  distance: Int,
) -> Bool {
  length = step_length(groups, unit_gain, base, distance)
  length <= 0
    or stretch.walk(all, unit, min(distance + length, end), end)
      < stretch.walk(all, unit, distance, end)
}

spec fn steps_are_long(
  stretch: Stretch,
  all: [Load],
  unit: Int,
  groups: [Group],
  base: Int,
  first: Int,
  end: Int,
) -> Bool {
  opaque

  every distance in first..end {
    is_long_step(stretch, all, unit, groups, base, end, distance)
  }
}

proof fn lane_is_fast(
  stretch: Stretch,
  few: [Load],
  all: [Load],
  unit: Int,
  groups: [Group],
  ticks: Int,
  base: Int,
  first: Int,
  end: Int,
) {
  require stretch.floor >= 0, unit >= 1, are_above(groups, few, stretch.start, unit)
  require first >= 0, end < 1 << 31, (end - 1) * unit < stretch.start - stretch.floor
  require is_ceiling(ticks, few, all, stretch.start - first * unit)
  require (base - rounding_of(groups) - 16) * unit >= 16 * ticks
  claim steps_are_long(stretch, all, unit, groups, base, first, end)

  prove every distance in first..end {
    is_long_step(stretch, all, unit, groups, base, end, distance)
  } by {
    spec span = stretch.start - distance * unit
    spec length = step_length(groups, unit_gain, base, distance)
    spec floor = stretch.at(unit, end)
    if 0 < length < end - distance {
      groups_are_high(groups, few, stretch.start, unit, distance, groups.size)
      mul_monotonic(height_of(groups, distance) + base - 16, length * 16, unit)
      demand.walks_grow(all, span - length * unit, demand.next_checkpoint(all, span), floor)
    }
  }
}

// All of the lanes

pub spec fn Sweep.is_fast(self) -> Bool {
  @stride == plain_stride and every lane in 0..lane_count {
    lane_start(@ends, lane) <= @done[lane] <= @ends[lane]
      and steps_are_long(
        @stretch,
        @all,
        @unit(),
        @groups,
        @bases[lane],
        lane_start(@ends, lane),
        @ends[lane],
      )
  }
}

proof fn lanes_lose_at_least(before: Sweep, after: Sweep, moved: u64, count: Int) {
  require 0 <= count <= lane_count
  require every lane in 0..lane_count {
    before.lane_left(lane) - after.lane_left(lane) >= Int(has_bit(moved, lane))
  }

  claim before.left(count) - after.left(count) >= bits_below(moved, count)
  decreases count

  if count > 0 { lanes_lose_at_least(before, after, moved, count - 1) }
}

proof fn fast_step(before: Sweep, after: Sweep, moved: u64) {
  require before.is_fast(), after.is_step_after(before, moved)
  claim after.is_fast(), before.left(lane_count) >= moved.count_ones() + after.left(lane_count)

  lanes_lose_at_least(before, after, moved, lane_count)
  ones_are_counted(moved, lane_count)
}
