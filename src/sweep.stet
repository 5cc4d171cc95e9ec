// Walks down a long stretch of spans in 64 lanes, each of which takes a part of it. It uses the
// same teeth as a Saw, but only those of the costliest loads.
import masks
import ./demand { Load, passes_between, walk_length, whole_core }
import ./sawtooth {
  Line, max_time, mul_high, padded_teeth, padded_tooth, phase_error, phase_loss, rate_of,
  total_cost, true_line, true_teeth, true_tooth, whole_turn,
}

part proofs/sweep, proofs/sweep_counts, proofs/upper_sweep

pub const lane_count = 64
const row = lane_count / 2
pub const group_size = 8

// A step's length is the bound on the slack times a gain, which is in 256ths.
pub type Gain = u32 where it <= 4096
pub const unit_gain = 256

// Each of a sweep's steps stands for this many of a scan's checkpoints.
pub data Stride { gain: Gain, checkpoints: Size }

pub const plain_stride = Stride { gain: unit_gain, checkpoints: 1 }

// The spans from `start` down to just above `floor`.
pub data Stretch { start: Int, floor: Int }

// A sweep has its own unit of time, in which these fit. A height is in sixteenths of that unit.
type UnitBits = Int where 0 <= it < 64
type Distance = u32 where it < 1 << 31
type Height = i32 where -(1 << 25) < it < 1 << 25

// A rate is how far the phase moves as the span gets one unit shorter, in three parts.
data Tooth { phase: u16, rates: [u16; 3], weight: u16 where it < 1 << 13 }

// A group's teeth have one scale, and add up within 16 bits. `shift` turns that into a height.
data Group { teeth: [Tooth; group_size], shift: Int where 0 <= it < 32 }

// Which side of the true slack the bound is on. An upper bound needs the other loads' total cost.
pub type Side = lower(Stride) | upper(Int)

pub type Sweep {
  pub readonly all: ProofOnly<List<Load>>,
  pub readonly stretch: Stretch,
  unit_bits: UnitBits,
  groups: List<Group>,
  stride: Stride,
  bases: [Height; lane_count],  // What each lane adds to its teeth.
  done: [Distance; lane_count],
  ends: [Distance; lane_count],
}

// Leaving out the other loads can only lower the teeth.
pub spec fn is_part_of(few: [Load], all: [Load]) -> Bool {
  total_cost(few) <= total_cost(all)
    and every span in 0..max_time { true_teeth(few, span) <= true_teeth(all, span) }
}

// The fastest that the line and these few teeth can fall as the span shortens.
pub spec fn slope(few: [Load], all: [Load]) -> Int {
  demand.spare_of(all) + demand.total_share(few) + few.size
}

// What a lower bound relies on.
pub spec fn can_sweep(few: [Load], all: [Load], stretch: Stretch, stride: Stride) -> Bool {
  is_part_of(few, all)
    and 0 <= stretch.floor <= stretch.start < max_time
    and slope(few, all) <= whole_core
    and stride.gain * slope(few, all) <= unit_gain * whole_core
    and stride.gain <= most_gain(slope(few, all), stride.checkpoints)
}

// What an upper bound relies on: up to the span `highest`, the other loads' teeth and the rounding
// of the shares add no more than `other_cost`.
pub spec fn leaves_out(few: [Load], all: [Load], other_cost: Int, highest: Int) -> Bool {
  total_cost(few) <= total_cost(all) and every span in 0..=highest {
    true_teeth(all, span) - true_teeth(few, span) + few.size * drift(span)
      <= other_cost * whole_core
  }
}

// The loads are in order of cost, largest first. `all` and `all_cost` include those that were left
// out.
pub fn Sweep.new(
  loads: [Load],
  all: ProofOnly<List<Load>>,
  all_cost: Int,
  line: Line,
  stretch: Stretch,
  side: Side,
) -> Sweep {
  spec is_lower_bound = side is :lower(asked)
    and can_sweep(loads, all, stretch, asked)
    and line.is_of(all)
    and all_cost == total_cost(all)
  spec is_upper_bound = side is :upper(left_out)
    and leaves_out(loads, all, left_out, stretch.start)
    and 0 <= stretch.floor <= stretch.start < max_time
    and line.is_of(all)
    and all_cost == total_cost(all)
  claim result.all == all, result.stretch == stretch
  claim if is_lower_bound { result.is_safe_so_far() }
  claim if is_upper_bound { result.is_fast() }

  spec walk = walk_length(all, stretch.start, stretch.floor)
  claim if stretch.floor <= stretch.start { walk <= result.left(lane_count) < walk + lane_count }

  length = stretch.start - stretch.floor
  unit_bits: UnitBits = max(max(length.bit_width() - 30, all_cost.bit_width() - 19), 0)
  spec unit = 1 << unit_bits
  units = length.ceil_div(1 << unit_bits)
  nudge: u16 = if side is :lower(_) { phase_error } else { 0 }
  groups = Group.all(loads, stretch.start, unit_bits, nudge)

  // Each tooth is rounded down twice, and each group once.
  rounding = groups.sum(group => (((2 * group_size) << 15) >> group.shift) + 2)
  prove rounding == rounding_of(groups)

  loss = phase_loss(all_cost)
  stride = if side is :lower(chosen) { chosen } else { plain_stride }
  var bases: [Height; lane_count] = [0; lane_count]
  var done: [Distance; lane_count] = [0; lane_count], ends: [Distance; lane_count] = [0; lane_count]
  for lane in 0..lane_count {
    invariant if is_lower_bound {
      every earlier in 0..lane {
        done[earlier] <= ends[earlier]
          and steps_are_safe(stretch, all, unit, groups, stride, bases[earlier], ends[earlier])
      }
    }

    invariant if is_upper_bound {
      every earlier in 0..lane {
        steps_are_long(stretch, all, unit, groups, bases[earlier], done[earlier], ends[earlier])
      }
    }

    (first, end) = (units * lane / lane_count, units * (lane + 1) / lane_count)
    (done[lane], ends[lane]) = (Distance(first), Distance(end))
    bases[lane] = Height(match side {
      :lower(_) => {
        lowest = max(stretch.start - (end << unit_bits), stretch.floor)
        base = (16 * (line.at(lowest) - loss)) >> unit_bits
        proof if is_lower_bound {
          lane_is_safe(stretch, loads, all, unit, groups, stride, base, end)
        }

        base
      }
      :upper(other_cost) => {
        highest = stretch.start - (first << unit_bits)
        ticks = line.at(highest) + sawtooth.line_error + loss + other_cost

        // A scan steps one tick further than the slack, and the extra unit covers that.
        base = ((16 * ticks) >> unit_bits) + 1 + rounding + 16
        proof if is_upper_bound {
          line_gives_ceiling(ticks, loads, all, line, other_cost, highest)
          lane_is_fast(stretch, loads, all, unit, groups, ticks, base, first, end)
        }

        base
      }
    })
  }

  sweep = Sweep { all, stretch, unit_bits, groups, stride, bases, done, ends }
  proof if length >= 0 { new_lanes_add_up(sweep, lane_count) }
  sweep
}

fn Group.all(loads: [Load], start: Int, unit_bits: UnitBits, nudge: u16) -> List<Group> {
  claim if nudge == phase_error and 0 <= start < max_time {
    are_below(result, loads, start, 1 << unit_bits)
  }

  claim if nudge == 0 and 0 <= start < max_time { are_above(result, loads, start, 1 << unit_bits) }

  List.filled_by(loads.size.ceil_div(group_size), number => {
    few = loads[number * group_size..min((number + 1) * group_size, loads.size)]
    Group.new(few, start, unit_bits, nudge)
  })
}

fn Group.new(loads: [Load], start: Int, unit_bits: UnitBits, nudge: u16) -> Group {
  require loads.size <= group_size
  claim if nudge == phase_error and 0 <= start < max_time {
    result.is_below(loads, start, 1 << unit_bits)
  }

  claim if nudge == 0 and 0 <= start < max_time { result.is_above(loads, start, 1 << unit_bits) }

  cost_bits = max(loads[0].cost.bit_width(), unit_bits - 7)
  var teeth = [Tooth { phase: 0, rates: [0; 3], weight: 0 }; group_size]
  for index, load in loads {
    teeth[index] = Tooth.new(load, start, unit_bits, cost_bits, nudge)
  }

  group = Group { teeth, shift: 24 + unit_bits - cost_bits }
  proof if 0 <= start < max_time {
    if nudge == phase_error {
      group_is_safe(group, loads, start, 1 << unit_bits, 1 << cost_bits)
    }

    if nudge == 0 {
      group_is_high(group, loads, start, 1 << unit_bits, 1 << cost_bits)
    }
  }

  group
}

inline fn Tooth.new(
  load: Load,
  start: Int,
  unit_bits: UnitBits,
  cost_bits: UnitBits,
  nudge: u16,
) -> Tooth {
  claim if start >= 0 {
    result.follows(load, start, 1 << unit_bits, 1 << cost_bits, nudge)
  }

  rate = sawtooth.rate_for(load)
  backward = (whole_turn - rate) <<% unit_bits
  tooth = Tooth {
    phase: u16.wrap((rate *% i128(start + load.period - load.deadline)) >> 64) +% nudge,
    rates: [u16.wrap(backward >> 64), u16.wrap(backward >> 48), u16.wrap(backward >> 32)],
    weight: u16((load.cost << 13) >> cost_bits),
  }

  tooth
}

// Goes on until every lane has ended, or one has stalled because its bound shows no slack. Returns
// the checkpoints that its steps stand for, and a bit for each lane that stalled.
pub simd fn Sweep.advance(edit self) -> (Int, u64) {
  spec was_safe = old @is_safe_so_far()
  claim if was_safe {
    @is_safe_so_far() and old @left(lane_count) <= result.0 + @left(lane_count)
  }

  claim if was_safe and result.1 == 0 {
    passes_between(@all, @stretch.floor + 1, @stretch.start) and @left(lane_count) == 0
  }

  claim if old @is_fast() { result.0 <= old @left(lane_count) }

  var steps = 0
  loop {
    invariant if old @is_fast() {
      @is_fast() and steps + @left(lane_count) <= old @left(lane_count)
    }

    invariant if was_safe {
      @is_safe_so_far() and old @left(lane_count) <= steps * @stride.checkpoints + @left(lane_count)
    }

    lengths = @step_lengths()
    going = masks.bitmask_x64(k => @done[k] < @ends[k])
    stalled = going & masks.bitmask_x64(k => lengths[k] == 0)
    steps += @step(lengths, going ^ stalled)
    proof if was_safe and going == 0 {
      ended_lanes_cover(self, lane_count)
      ended_lanes_have_none_left(self, lane_count)
    }

    if going == 0 or stalled != 0 { return (steps * @stride.checkpoints, stalled) }
  }
}

// Returns how many lanes moved.
inline fn Sweep.step(edit self, lengths: [u32; lane_count], moving: u64) -> Int {
  proved require every k in 0..lane_count {
    lengths[k] == step_length(@groups, @stride.gain, @bases[k], @done[k])
  }

  proved require every k in 0..lane_count {
    has_bit(moving, k) == (@done[k] < @ends[k] and lengths[k] > 0)
  }

  spec was_safe = old @is_safe_so_far()
  claim every k in 0..lane_count { @done[k] == min((old @done)[k] + lengths[k], @ends[k]) }
  claim if was_safe {
    @is_safe_so_far() and old @left(lane_count) <= result * @stride.checkpoints + @left(lane_count)
  }

  claim if old @is_fast() {
    @is_fast() and result + @left(lane_count) <= old @left(lane_count)
  }

  for k in 0..lane_count { @done[k] = min(@done[k] + lengths[k], @ends[k]) }
  proof if was_safe { safe_step(old self, self, moving) }
  proof if old @is_fast() { fast_step(old self, self, moving) }
  moving.count_ones()
}

inline fn Sweep.step_lengths(self) -> [u32; lane_count] {
  claim every k in 0..lane_count {
    result[k] == step_length(@groups, @stride.gain, @bases[k], @done[k])
  }

  heights = @heights()
  var lengths = [u32(0); lane_count]
  for k in 0..lane_count {
    slack = u32(max(i32(heights[k]) + @bases[k], 0))
    lengths[k] = ((slack >> 4) * @stride.gain) >> 8
  }

  lengths
}

// The lanes are handled as two rows, each of which fits in one of the widest vectors.
type Rows = [[u16; row]; 2]

inline fn Sweep.heights(self) -> [u32; lane_count] {
  claim every k in 0..lane_count { result[k] == height_of(@groups, @done[k]) }

  var low = [[u16(0); row]; 2], high = [[u16(0); row]; 2], heights = [u32(0); lane_count]
  for half in 0..2 {
    for k in 0..row { low[half][k] = u16.wrap(@done[half * row + k]) }
    for k in 0..row { high[half][k] = u16(@done[half * row + k] >> 16) }
  }

  prove every lane in 0..lane_count { distance_of(low, high, lane) == @done[lane] }
  for number, group in @groups {
    invariant every lane in 0..lane_count {
      heights[lane] == height_of(@groups[..number], @done[lane])
    }

    group.add_to(edit heights, low, high)
  }

  heights
}

spec fn distance_of(low: Rows, high: Rows, lane: masks.Lane64) -> Int {
  low[lane / row][lane % row] + high[lane / row][lane % row] * 65_536
}

inline fn Group.add_to(self, edit heights: [u32; lane_count], low: Rows, high: Rows) {
  claim every lane in 0..lane_count {
    heights[lane] == (old heights)[lane] + @height(distance_of(low, high, lane))
  }

  var sums = [[u16(0); row]; 2]
  for count, tooth in @teeth {
    invariant every lane in 0..lane_count {
      sums[lane / row][lane % row] == @total(count, distance_of(low, high, lane))
    }

    tooth.add_to(edit sums, low, high)
  }

  for half in 0..2 {
    for k in 0..row {
      invariant every lane in 0..lane_count {
        heights[lane]
          == (old heights)[lane]
            + if lane < half * row + k { @height(distance_of(low, high, lane)) } else { 0 }
      }

      height = (u32(sums[half][k]) << 15) >> @shift
      heights[half * row + k] += height
    }
  }
}

inline fn Tooth.add_to(self, edit sums: Rows, low: Rows, high: Rows) {
  claim every half in 0..2 {
    every k in 0..row {
      sums[half][k] == (old sums)[half][k] + @height(low[half][k] + high[half][k] * 65_536)
    }
  }

  for half in 0..2 {
    for k in 0..row { sums[half][k] += @at(low[half][k], high[half][k]) }
  }
}

// Takes the two halves of a distance.
inline fn Tooth.at(self, low: u16, high: u16) -> u16 {
  spec distance = low + high * 65_536
  claim result == @height(distance)

  phase = @phase
    +% low *% @rates[0]
    +% mul_high(low, @rates[1])
    +% high *% @rates[1]
    +% mul_high(high, @rates[2])
  mul_high(phase, @weight)
}

// Moves a lane on by at least this many ticks, or to its end, and returns what it passed over.
pub fn Sweep.skip(edit self, lane: Int, ticks: Int) -> Stretch {
  require ticks >= 0
  claim if (old self).is_safe_so_far() and passes_between(@all, result.floor + 1, result.start) {
    @is_safe_so_far()
  }

  claim if old @is_safe_so_far() {
    old @left(lane_count) <= walk_length(@all, result.start, result.floor) + @left(lane_count)
  }

  start = @span_at(@done[lane])
  @done[lane] = Distance(min(Int(@done[lane]) + (ticks >> @unit_bits) + 1, Int(@ends[lane])))
  proof safe_parts_join(
    @stretch,
    @all,
    @unit(),
    lane_start(@ends, lane),
    (old @done)[lane],
    @done[lane],
  )
  proof if old @is_safe_so_far() {
    lane_splits(@stretch, @all, @unit(), (old @done)[lane], @done[lane], @ends[lane])
    one_lane_moves(old self, self, lane, lane_count)
  }

  Stretch { start, floor: max(@span_at(@done[lane]), @stretch.floor) }
}

fn Sweep.span_at(self, distance: Int) -> Int {
  claim result == @stretch.start - distance * @unit()

  @stretch.start - (distance << @unit_bits)
}
