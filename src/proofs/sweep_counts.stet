// Why a sweep by a lower bound counts at least as many checkpoints as a plain walk takes.
part of sweep

spec fn Stretch.at(self, unit: Int, distance: Int) -> Int { max(@start - distance * unit, @floor) }

// The checkpoints of a plain walk from one distance to another.
spec fn Stretch.walk(self, all: [Load], unit: Int, from: Int, to: Int) -> Int {
  opaque

  claim result >= 0, from != to or result == 0

  walk_length(all, @at(unit, from), @at(unit, to))
}

proof fn lane_splits(stretch: Stretch, all: [Load], unit: Int, from: Int, middle: Int, to: Int) {
  require unit >= 1, from <= middle <= to

  spec apart = stretch.walk(all, unit, from, middle) + stretch.walk(all, unit, middle, to)
  claim apart - 1 <= stretch.walk(all, unit, from, to) <= apart

  demand.walk_splits(all, stretch.at(unit, from), stretch.at(unit, middle), stretch.at(unit, to))
}

// One step

// How far this many checkpoints are sure to go, in 256ths of the slack, if that has this slope.
pub spec fn most_gain(fall: Int, checkpoints: Int) -> Int {
  claim result >= 0
  decreases checkpoints

  if checkpoints <= 0 { return 0 }
  unit_gain + most_gain(fall, checkpoints - 1) * max(whole_core - fall, 0) / whole_core
}

proof fn next_stride_is_covered(slack: Int, gain: Int, rest: Int, stride: Int) {
  require slack >= 0, gain >= 0, 0 <= rest <= whole_core
  require stride * 256 <= slack * (unit_gain + gain * rest / whole_core)
  claim (stride - slack - 1) * whole_core <= slack * gain / 256 * rest

  mul_monotonic(gain * rest / whole_core * whole_core, gain * rest, slack)
}

proof fn checkpoints_cover_stride(
  few: [Load],
  all: [Load],
  span: Int,
  floor: Int,
  slack: Int,
  stride: Int,
  checkpoints: Int,
) {
  require is_part_of(few, all), 0 <= slope(few, all) <= whole_core, floor >= 0, span < max_time
  require slack >= 0, slack * whole_core <= true_line(all, span) + true_teeth(few, span)
  require checkpoints >= 0, stride * 256 <= slack * most_gain(slope(few, all), checkpoints)
  claim walk_length(all, span, floor) <= checkpoints + walk_length(all, span - stride, floor)
  decreases checkpoints

  spec gain = most_gain(slope(few, all), checkpoints - 1)
  spec before = slack * gain / 256
  if checkpoints == 0 {
    demand.walks_grow(all, span, span - stride, floor)
  } else {
    checkpoints_cover_stride(few, all, span, floor, slack, before, checkpoints - 1)
    if span - before > floor {
      teeth_fall_slowly(few, span - before, span)
      sawtooth.slack_is_line_plus_teeth(all, span - before)
      next_stride_is_covered(slack, gain, whole_core - slope(few, all), stride)
      demand.walks_grow(all, demand.next_checkpoint(all, span - before), span - stride, floor)
    }
  }
}

spec fn step_is_short(
  stretch: Stretch,
  all: [Load],
  unit: Int,
  distance: Int,
  length: Int,
  end: Int,
  worth: Int,
) -> Bool {
  stretch.walk(all, unit, distance, end)
    <= worth + stretch.walk(all, unit, min(distance + length, end), end)
}

proof fn stride_is_short(
  stretch: Stretch,
  few: [Load],
  all: [Load],
  unit: Int,
  pace: Stride,
  slack: Int,
  distance: Int,
  end: Int,
) {
  require can_sweep(few, all, stretch, pace),
    slope(few, all) >= 0,
    unit >= 1,
    slack >= 0,
    0 <= distance < end

  spec span = stretch.start - distance * unit

  require slack * unit * (1 << 60) <= true_line(all, span) + true_teeth(few, span)

  claim step_is_short(
    stretch,
    all,
    unit,
    distance,
    slack / 16 * pace.gain / 256,
    end,
    pace.checkpoints,
  )

  spec length = slack / 16 * pace.gain / 256
  spec floor = stretch.at(unit, end)
  checkpoints_cover_stride(
    few,
    all,
    span,
    floor,
    slack / 16 * unit,
    length * unit,
    pace.checkpoints,
  )
}

// All of the lanes

// The checkpoints of plain walks over what the first `count` lanes have left.
pub spec fn Sweep.left(self, count: Int) -> Int {
  require count <= lane_count
  claim result >= 0
  decreases count

  if count <= 0 { return 0 }
  @left(count - 1) + @lane_left(count - 1)
}

spec fn Sweep.lane_left(self, lane: masks.Lane64) -> Int {
  @stretch.walk(@all, @unit(), @done[lane], @ends[lane])
}

proof fn new_lanes_add_up(sweep: Sweep, count: Int) {
  require 0 <= count <= lane_count
  require every lane in 0..lane_count {
    lane_start(sweep.ends, lane) == sweep.done[lane] and sweep.done[lane] <= sweep.ends[lane]
  }

  spec whole = sweep.stretch.walk(sweep.all, sweep.unit(), 0, lane_start(sweep.ends, count))
  claim whole <= sweep.left(count) <= whole + max(count - 1, 0)

  decreases count

  if count > 1 {
    new_lanes_add_up(sweep, count - 1)
    lane_splits(
      sweep.stretch,
      sweep.all,
      sweep.unit(),
      0,
      sweep.done[count - 1],
      sweep.ends[count - 1],
    )
  }
}

proof fn ended_lanes_have_none_left(sweep: Sweep, count: Int) {
  require 0 <= count <= lane_count,
    every lane in 0..lane_count { sweep.done[lane] == sweep.ends[lane] }
  claim sweep.left(count) == 0
  decreases count

  if count > 0 { ended_lanes_have_none_left(sweep, count - 1) }
}

spec fn bits_below(mask: u64, count: Int) -> Int {
  decreases count

  if count <= 0 { 0 } else { bits_below(mask, count - 1) + Int(has_bit(mask, count - 1)) }
}

proof fn ones_are_counted(mask: u64, count: Int) {
  require 0 <= count <= 64
  claim mask.count_ones()
    == bits_below(mask, count) + if count < 64 { (mask >> count).count_ones() } else { 0 }
  decreases count

  if count > 0 {
    ones_are_counted(mask, count - 1)
    lowest_one_is_counted(mask >> (count - 1))
  }
}

proof fn lowest_one_is_counted(mask: u64) {
  claim mask.count_ones() == (mask >> 1).count_ones() + (mask & 1) by bits
}

proof fn lanes_lose_at_most(before: Sweep, after: Sweep, moved: u64, most: Int, count: Int) {
  require 0 <= count <= lane_count
  require every lane in 0..lane_count {
    before.lane_left(lane) - after.lane_left(lane) <= if has_bit(moved, lane) { most } else { 0 }
  }

  claim before.left(count) - after.left(count) <= most * bits_below(moved, count)
  decreases count

  if count > 0 { lanes_lose_at_most(before, after, moved, most, count - 1) }
}

proof fn one_lane_moves(before: Sweep, after: Sweep, moved: masks.Lane64, count: Int) {
  require 0 <= count <= lane_count
  require every lane in 0..lane_count {
    lane == moved or before.lane_left(lane) == after.lane_left(lane)
  }

  claim before.left(count) - after.left(count)
    == if moved < count { before.lane_left(moved) - after.lane_left(moved) } else { 0 }
  decreases count

  if count > 0 { one_lane_moves(before, after, moved, count - 1) }
}
