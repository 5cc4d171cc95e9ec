// Walks down a long stretch of spans in 64 lanes, each of which takes a part of it. It uses the
// same teeth as a Saw, but only those of the costliest loads.
import masks
import ./demand { Load }
import ./sawtooth { Line, mul_high, phase_error, phase_loss }

pub const lane_count = 64
const row = lane_count / 2
pub const group_size = 8

// A step's length is the bound on the slack times a gain, which is in 256ths.
pub type Gain = u32 where it <= 4096
pub const unit_gain = 256

// The spans from `start` down to just above `floor`.
pub data Stretch { start: Int, floor: Int }

// A sweep has its own unit of time, in which these fit. A height is in sixteenths of that unit.
type Distance = u32 where it < 1 << 31
type Height = i32 where -(1 << 25) < it < 1 << 25

// A rate is how far the phase moves as the span gets one unit shorter, in three parts.
data Tooth { phase: u16, rates: [u16; 3], weight: u16 where it < 1 << 13 }

// A group's teeth have one scale, and add up within 16 bits. `shift` turns that into a height.
data Group { teeth: [Tooth; group_size], shift: Int where 0 <= it < 32 }

// Which side of the true slack the bound is on. An upper bound needs the other loads' total cost.
pub type Side = lower(Gain) | upper(Int)

pub type Sweep {
  stretch: Stretch,
  unit_bits: Int,
  groups: List<Group>,
  gain: Gain,
  bases: [Height; lane_count],  // What each lane adds to its teeth.
  done: [Distance; lane_count],
  ends: [Distance; lane_count],
}

// The loads are in order of cost, largest first. `all_cost` includes those that were left out.
pub fn Sweep.new(loads: [Load], all_cost: Int, line: Line, stretch: Stretch, side: Side) -> Sweep {
  length = stretch.start - stretch.floor
  unit_bits = max(max(length.bit_width() - 30, all_cost.bit_width() - 19), 0)
  units = length.ceil_div(1 << unit_bits)
  nudge: u16 = if side is :lower(_) { phase_error } else { 0 }
  groups = loads.chunks(group_size).map(few => Group.new(few, stretch.start, unit_bits, nudge))

  // Each tooth is rounded down twice, and each group once.
  rounding = groups.sum(group => (((2 * group_size) << 15) >> group.shift) + 2)
  loss = phase_loss(all_cost)
  var bases: [Height; lane_count] = [0; lane_count]
  var done: [Distance; lane_count] = [0; lane_count], ends: [Distance; lane_count] = [0; lane_count]
  for lane in 0..lane_count {
    (first, end) = (units * lane / lane_count, units * (lane + 1) / lane_count)
    (done[lane], ends[lane]) = (Distance(first), Distance(end))
    bases[lane] = Height(match side {
      :lower(_) => {
        lowest = max(stretch.start - (end << unit_bits), stretch.floor)
        (16 * (line.at(lowest) - loss)) >> unit_bits
      }
      :upper(other_cost) => {
        highest = stretch.start - (first << unit_bits)
        ticks = line.at(highest) + sawtooth.line_error + loss + other_cost

        // A scan steps one tick further than the slack, and the extra unit covers that.
        ((16 * ticks) >> unit_bits) + 1 + rounding + 16
      }
    })
  }

  gain: Gain = if side is :lower(chosen) { chosen } else { unit_gain }
  Sweep { stretch, unit_bits, groups, gain, bases, done, ends }
}

fn Group.new(loads: [Load], start: Int, unit_bits: Int, nudge: u16) -> Group {
  cost_bits = max(loads[0].cost.bit_width(), unit_bits - 7)
  var teeth = [Tooth { phase: 0, rates: [0; 3], weight: 0 }; group_size]
  for index, load in loads {
    rate = u64.max_value() / u64(load.period)
    backward = (0 -% rate) <<% unit_bits
    teeth[index] = Tooth {
      phase: u16((rate *% u64(start + load.period - load.deadline)) >> 48) +% nudge,
      rates: [u16(backward >> 48), u16.wrap(backward >> 32), u16.wrap(backward >> 16)],
      weight: u16((load.cost << 13) >> cost_bits),
    }
  }

  Group { teeth, shift: 24 + unit_bits - cost_bits }
}

// Goes on until every lane has ended, or one has stalled because its bound shows no slack. Returns
// the number of steps, and a bit for each lane that stalled.
pub simd fn Sweep.advance(edit self) -> (Int, u64) {
  var steps = 0
  loop {
    heights = @heights()
    var lengths = [u32(0); lane_count]
    for k in 0..lane_count {
      slack = u32(max(i32(heights[k]) + @bases[k], 0))
      lengths[k] = ((slack >> 4) * @gain) >> 8
    }

    going = masks.bitmask_x64(k => @done[k] < @ends[k])
    stalled = going & masks.bitmask_x64(k => lengths[k] == 0)
    for k in 0..lane_count { @done[k] = min(@done[k] + lengths[k], @ends[k]) }
    steps += (going ^ stalled).count_ones()
    if going == 0 or stalled != 0 { return (steps, stalled) }
  }
}

// The lanes are handled as two rows, each of which fits in one of the widest vectors.
inline fn Sweep.heights(self) -> [u32; lane_count] {
  var low = [[u16(0); row]; 2], high = [[u16(0); row]; 2], heights = [u32(0); lane_count]
  for half in 0..2 {
    for k in 0..row { low[half][k] = u16.wrap(@done[half * row + k]) }
    for k in 0..row { high[half][k] = u16(@done[half * row + k] >> 16) }
  }

  for group in @groups {
    var sums = [[u16(0); row]; 2]
    for tooth in group.teeth {
      for half in 0..2 {
        for k in 0..row { sums[half][k] += tooth.at(low[half][k], high[half][k]) }
      }
    }

    for half in 0..2 {
      for k in 0..row {
        heights[half * row + k] += (u32(sums[half][k]) << 15) >> group.shift
      }
    }
  }

  heights
}

// Takes the two halves of a distance.
inline fn Tooth.at(self, low: u16, high: u16) -> u16 {
  phase = @phase
    +% low *% @rates[0]
    +% mul_high(low, @rates[1])
    +% high *% @rates[1]
    +% mul_high(high, @rates[2])
  mul_high(phase, @weight)
}

// Moves a lane on by at least this many ticks, or to its end, and returns what it passed over.
pub fn Sweep.skip(edit self, lane: Int, ticks: Int) -> Stretch {
  start = @span_at(@done[lane])
  @done[lane] = Distance(min(Int(@done[lane]) + (ticks >> @unit_bits) + 1, Int(@ends[lane])))
  Stretch { start, floor: max(@span_at(@done[lane]), @stretch.floor) }
}

fn Sweep.span_at(self, distance: Int) -> Int { @stretch.start - (distance << @unit_bits) }
