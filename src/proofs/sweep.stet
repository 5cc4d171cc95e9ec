// Why a sweep by a lower bound never steps over an overload.
part of sweep

// How far one step can go

pub proof fn tooth_is_positive(load: Load, span: Int) {
  require span >= 0
  claim true_tooth(load, span) >= 0

  demand.one_demand_below_line(load, span)
}

proof fn tooth_falls_slowly(load: Load, shorter: Int, span: Int) {
  require shorter <= span
  claim true_tooth(load, span) - true_tooth(load, shorter)
    <= (demand.share_of(load) + 1) * (span - shorter)
}

proof fn teeth_fall_slowly(loads: [Load], shorter: Int, span: Int) {
  require shorter <= span
  claim true_teeth(loads, span) - true_teeth(loads, shorter)
    <= (demand.total_share(loads) + loads.size) * (span - shorter)

  if loads.last() is some(last) {
    teeth_fall_slowly(loads[..loads.size - 1], shorter, span)
    tooth_falls_slowly(last, shorter, span)
  }
}

// The line and a few teeth fall more slowly than time does, which is what allows a gain.
proof fn stride_is_safe(few: [Load], all: [Load], span: Int, stride: Int) {
  require is_part_of(few, all), demand.spare_of(all) >= 0, span < max_time
  require stride * slope(few, all) <= true_line(all, span) + true_teeth(few, span)
  claim passes_between(all, max(span - stride, 0), span)

  prove slope(few, all) >= 0
  prove every shorter in max(span - stride, 0)..=span {
    demand.demand(all, shorter) <= shorter
  } by {
    teeth_fall_slowly(few, shorter, span)
    sawtooth.slack_is_line_plus_teeth(all, shorter)
  }
}

// One tooth

spec fn Tooth.rate(self) -> Int {
  Int(@rates[0]) * (1 << 32) + Int(@rates[1]) * (1 << 16) + @rates[2]
}

spec fn Tooth.advance(self, low: Int, high: Int) -> Int {
  low * @rates[0] + low * @rates[1] / 65_536 + high * @rates[1] + high * @rates[2] / 65_536
}

spec fn Tooth.height(self, distance: Int) -> Int {
  opaque

  (@phase + @advance(distance % 65_536, distance / 65_536)) % 65_536 * @weight / 65_536
}

spec fn phase_at(load: Load, start: Int) -> Int {
  rate_of(load) * (start + load.period - load.deadline) / (1 << 64)
}

spec fn Tooth.follows(self, load: Load, start: Int, unit: Int, cost_unit: Int, nudge: u16) -> Bool {
  opaque

  @phase == (phase_at(load, start) + nudge) % 65_536
    and @rate() == (whole_turn - rate_of(load)) * unit % whole_turn / (1 << 32)
    and @weight * cost_unit <= load.cost * (1 << 13) < (@weight + 1) * cost_unit
}

// The tooth's phase at this distance, with its whole turns and without any nudge.
spec fn Tooth.unwrapped(self, load: Load, start: Int, unit: Int, distance: Int) -> Int {
  opaque

  extra_turns = unit - (whole_turn - rate_of(load)) * unit / whole_turn
  turns = distance / 65_536 * @rates[0] - extra_turns * distance
  phase_at(load, start) + @advance(distance % 65_536, distance / 65_536) + turns * 65_536
}

proof fn advance_is_close(tooth: Tooth, low: Int, high: Int) {
  require 0 <= low < 65_536, 0 <= high < 65_536

  spec exact = tooth.rate() * (low + high * 65_536)
  claim exact - 3 * (1 << 32)
    <= (tooth.advance(low, high) + high * tooth.rates[0] * 65_536) * (1 << 32)
    <= exact
}

proof fn phase_keeps_up(
  tooth: Tooth,
  load: Load,
  start: Int,
  unit: Int,
  cost_unit: Int,
  nudge: u16,
  distance: Int,
) {
  require tooth.follows(load, start, unit, cost_unit, nudge), unit >= 1
  require 0 <= distance < 1 << 31, distance * unit <= start

  spec unwrapped = tooth.unwrapped(load, start, unit, distance)
  claim distance * unit >= 0,
    sawtooth.is_ahead(unwrapped + phase_error, load, start - distance * unit)
  claim tooth.height(distance) == (unwrapped + nudge).floor_mod(65_536) * tooth.weight / 65_536

  spec low = distance % 65_536
  spec high = distance / 65_536
  spec moved = tooth.advance(low, high)
  spec turns = high * tooth.rates[0]
  advance_is_close(tooth, low, high)
  multiply_both_sides(low + high * 65_536, distance, tooth.rate())

  // The stored rate is the true one backward, plus whole turns, less what was cut off.
  spec backward = (whole_turn - rate_of(load)) * unit
  spec extra_turns = unit - backward / whole_turn
  spec cut = backward % whole_turn % (1 << 32)
  multiply_both_sides(
    tooth.rate() * (1 << 32),
    extra_turns * whole_turn - rate_of(load) * unit - cut,
    distance,
  )
  prove 0 <= cut * distance <= 1 << 64

  prove unwrapped == phase_at(load, start) + moved + (turns - extra_turns * distance) * 65_536
  prove distance * unit >= 0, rate_of(load) * (start + load.period - load.deadline) >= 0, moved >= 0
}

proof fn tooth_is_safe(
  tooth: Tooth,
  load: Load,
  start: Int,
  unit: Int,
  cost_unit: Int,
  distance: Int,
) {
  require tooth.follows(load, start, unit, cost_unit, phase_error), unit >= 1, cost_unit >= 1
  require 0 <= distance < 1 << 31, distance * unit <= start < max_time
  claim tooth.height(distance) * cost_unit * (1 << 51)
    <= padded_tooth(load, start - distance * unit)

  spec unwrapped = tooth.unwrapped(load, start, unit, distance) + phase_error
  phase_keeps_up(tooth, load, start, unit, cost_unit, phase_error, distance)
  sawtooth.phase_is_safe(unwrapped, load, start - distance * unit)
  sawtooth.weighing_rounds_down(unwrapped % 65_536, tooth.weight, cost_unit, load.cost * (1 << 13))
}

// Groups of teeth

spec fn Group.total(self, count: Int, distance: Int) -> Int {
  require 0 <= count <= group_size

  @teeth[..count].sum(tooth => tooth.height(distance))
}

spec fn Group.height(self, distance: Int) -> Int {
  opaque

  @total(group_size, distance) * (1 << 15) / (1 << @shift)
}

spec fn height_of(groups: [Group], distance: Int) -> Int {
  groups.sum(group => group.height(distance))
}

spec fn Group.follows(
  self,
  loads: [Load],
  start: Int,
  unit: Int,
  cost_unit: Int,
  nudge: u16,
) -> Bool {
  every index in 0..group_size {
    if loads.get(index) is some(load) {
      @teeth[index].follows(load, start, unit, cost_unit, nudge)
    } else {
      @teeth[index].weight == 0
    }
  }
}

proof fn total_is_safe(
  group: Group,
  loads: [Load],
  start: Int,
  unit: Int,
  cost_unit: Int,
  distance: Int,
  count: Int,
) {
  require group.follows(loads, start, unit, cost_unit, phase_error), unit >= 1, cost_unit >= 1
  require 0 <= distance < 1 << 31, distance * unit <= start < max_time
  require 0 <= count <= group_size
  claim group.total(count, distance) >= 0
  claim group.total(count, distance) * cost_unit * (1 << 51)
    <= padded_teeth(loads[..min(count, loads.size)], start - distance * unit)
  decreases count

  if count > 0 {
    spec tooth = group.teeth[count - 1]
    total_is_safe(group, loads, start, unit, cost_unit, distance, count - 1)
    if loads.get(count - 1) is some(load) {
      tooth_is_safe(tooth, load, start, unit, cost_unit, distance)
    }
  }
}

spec fn Group.is_below(self, loads: [Load], start: Int, unit: Int) -> Bool {
  every distance in 0..1 << 31 {
    if distance * unit <= start {
      @height(distance) * unit * (1 << 60) <= padded_teeth(loads, start - distance * unit)
    }
  }
}

proof fn group_is_safe(group: Group, loads: [Load], start: Int, unit: Int, cost_unit: Int) {
  require group.follows(loads, start, unit, cost_unit, phase_error), unit >= 1, cost_unit >= 1
  require start < max_time, loads.size <= group_size
  require (1 << group.shift) * cost_unit == unit * (1 << 24)
  claim group.is_below(loads, start, unit)

  prove every distance in 0..1 << 31 {
    if distance * unit <= start {
      group.height(distance) * unit * (1 << 60) <= padded_teeth(loads, start - distance * unit)
    }
  } by {
    total_is_safe(group, loads, start, unit, cost_unit, distance, group_size)
    mul_monotonic(
      group.height(distance) * (1 << group.shift),
      group.total(group_size, distance) * (1 << 15),
      cost_unit,
    )
  }
}

spec fn group_of(loads: [Load], number: Int) -> [Load] {
  require number >= 0

  loads[min(number * group_size, loads.size)..min((number + 1) * group_size, loads.size)]
}

spec fn are_below(groups: [Group], loads: [Load], start: Int, unit: Int) -> Bool {
  groups.size * group_size >= loads.size
    and every number, group in groups { group.is_below(group_of(loads, number), start, unit) }
}

proof fn groups_are_safe(
  groups: [Group],
  loads: [Load],
  start: Int,
  unit: Int,
  distance: Int,
  count: Int,
) {
  require are_below(groups, loads, start, unit), 0 <= count <= groups.size
  require 0 <= distance < 1 << 31, distance * unit <= start
  claim height_of(groups[..count], distance) * unit * (1 << 60)
    <= padded_teeth(loads[..min(count * group_size, loads.size)], start - distance * unit)
  decreases count

  if count > 0 {
    spec group = groups[count - 1]
    groups_are_safe(groups, loads, start, unit, distance, count - 1)
    prove group.is_below(group_of(loads, count - 1), start, unit)
  }
}

// One lane

spec fn step_length(groups: [Group], gain: Int, base: Int, distance: Int) -> Int {
  opaque

  max(height_of(groups, distance) + base, 0) / 16 * gain / 256
}

// The stretch's spans are safe from one distance until just before another.
spec fn Stretch.is_safe(self, all: [Load], unit: Int, from: Int, to: Int) -> Bool {
  opaque

  passes_between(all, max(@start - to * unit, @floor) + 1, @start - from * unit)
}

proof fn safe_parts_join(
  stretch: Stretch,
  all: [Load],
  unit: Int,
  from: Int,
  middle: Int,
  to: Int,
) {
  claim if stretch.is_safe(all, unit, from, middle) and stretch.is_safe(all, unit, middle, to) {
    stretch.is_safe(all, unit, from, to)
  }
}

// From this distance, a lane's step only passes over safe spans, and over few enough checkpoints.
spec fn is_good_step(
  stretch: Stretch,
  all: [Load],
  unit: Int,
  groups: [Group],
  pace: Stride,
  base: Int,
  end: Int,
  distance: Int,
) -> Bool {
  length = step_length(groups, pace.gain, base, distance)
  stretch.is_safe(all, unit, distance, min(distance + length, end))
    and step_is_short(stretch, all, unit, distance, length, end, pace.checkpoints)
}

spec fn steps_are_safe(
  stretch: Stretch,
  all: [Load],
  unit: Int,
  groups: [Group],
  pace: Stride,
  base: Int,
  end: Int,
) -> Bool {
  every distance in 0..end {
    is_good_step(stretch, all, unit, groups, pace, base, end, distance)
  }
}

spec fn is_base(base: Int, all: [Load], unit: Int, lowest: Int) -> Bool {
  opaque

  base * unit * (1 << 60) <= true_line(all, lowest) - phase_error * total_cost(all) * (1 << 48)
}

proof fn gain_is_covered(slack: Int, gain: Int, unit: Int, fall: Int) {
  require slack >= 0, gain >= 0, unit >= 1, fall >= 0, gain * fall <= unit_gain * whole_core
  claim slack / 16 * gain / 256 * unit * fall <= slack * unit * (1 << 60)

  mul_monotonic(slack / 16 * gain / 256 * 256, slack / 16 * gain, fall)
}

proof fn lane_is_safe(
  stretch: Stretch,
  few: [Load],
  all: [Load],
  unit: Int,
  groups: [Group],
  pace: Stride,
  base: Int,
  end: Int,
) {
  require can_sweep(few, all, stretch, pace), demand.spare_of(all) >= 0, unit >= 1
  require are_below(groups, few, stretch.start, unit)
  require end < 1 << 31, (end - 1) * unit < stretch.start - stretch.floor
  require is_base(base, all, unit, max(stretch.start - end * unit, stretch.floor))
  claim steps_are_safe(stretch, all, unit, groups, pace, base, end)

  prove every distance in 0..end {
    is_good_step(stretch, all, unit, groups, pace, base, end, distance)
  } by {
    spec span = stretch.start - distance * unit
    spec slack = height_of(groups, distance) + base
    spec length = step_length(groups, pace.gain, base, distance)
    if slack > 0 {
      groups_are_safe(groups, few, stretch.start, unit, distance, groups.size)
      sawtooth.padding_adds_up(few, span)
      prove slack * unit * (1 << 60) <= true_line(all, span) + true_teeth(few, span)
      gain_is_covered(slack, pace.gain, unit, slope(few, all))
      stride_is_safe(few, all, span, length * unit)
      stride_is_short(stretch, few, all, unit, pace, slack, distance, end)
    }
  }
}

// All of the lanes

spec fn Sweep.unit(self) -> Int { 1 << @unit_bits }

spec fn lane_start(ends: [Distance; lane_count], lane: Int) -> Int {
  if 1 <= lane <= lane_count { ends[lane - 1] } else { 0 }
}

// Between them the lanes cover the stretch. Each can only take safe steps, and every span that it
// has passed is safe.
pub spec fn Sweep.is_safe_so_far(self) -> Bool {
  @ends[lane_count - 1] * @unit() >= @stretch.start - @stretch.floor
    and every lane in 0..lane_count {
      @done[lane] <= @ends[lane]
        and steps_are_safe(@stretch, @all, @unit(), @groups, @stride, @bases[lane], @ends[lane])
        and @stretch.is_safe(@all, @unit(), lane_start(@ends, lane), @done[lane])
    }
}

proof fn ended_lanes_cover(sweep: Sweep, count: Int) {
  require sweep.is_safe_so_far(), 0 <= count <= lane_count
  require every lane in 0..lane_count { sweep.done[lane] == sweep.ends[lane] }
  claim sweep.stretch.is_safe(sweep.all, sweep.unit(), 0, lane_start(sweep.ends, count))
  decreases count

  if count > 0 { ended_lanes_cover(sweep, count - 1) }
}

spec fn Sweep.is_step_after(self, before: Sweep, moved: u64) -> Bool {
  @all == before.all
    and @stretch == before.stretch
    and @unit_bits == before.unit_bits
    and @groups == before.groups
    and @stride == before.stride
    and @bases == before.bases
    and @ends == before.ends
    and every k in 0..lane_count {
      length = step_length(@groups, @stride.gain, @bases[k], before.done[k])
      length >= 0
        and @done[k] == min(before.done[k] + length, @ends[k])
        and has_bit(moved, k) == (before.done[k] < @ends[k] and length > 0)
    }
}

proof fn safe_step(before: Sweep, after: Sweep, moved: u64) {
  require before.is_safe_so_far(), after.is_step_after(before, moved)

  spec worth = before.stride.checkpoints
  claim after.is_safe_so_far()
  claim before.left(lane_count) <= moved.count_ones() * worth + after.left(lane_count)

  prove every k in 0..lane_count {
    before.stretch.is_safe(before.all, before.unit(), lane_start(before.ends, k), after.done[k])
      and before.lane_left(k) - after.lane_left(k) <= if has_bit(moved, k) { worth } else { 0 }
  } by {
    prove before.done[k] == before.ends[k]
      or is_good_step(
        before.stretch,
        before.all,
        before.unit(),
        before.groups,
        before.stride,
        before.bases[k],
        before.ends[k],
        before.done[k],
      )
  }

  lanes_lose_at_most(before, after, moved, worth, lane_count)
}
