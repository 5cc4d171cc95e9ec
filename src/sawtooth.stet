// Bounds the slack that a crowded core has in a span, 32 loads at a time and with no division.
//
// The slack is the span less the work that's due in it. That's a straight line, which the core's
// totals give, plus a sawtooth for each load. A tooth rises from 0 at one of the load's deadlines
// to its cost just before the next. Its phase says how far it has got, as a fraction of 2^16.
import ./demand { Load, Margin, passes_between, walk_length, whole_core }

part proofs/sawtooth

pub const block_size = 32

// Phases are accurate to within phase_error for spans that are shorter than this, as all are up to
// the longest horizon.
pub const max_time = 1 << 62
pub const phase_error = 9

// A rate is the part of a period that one tick is, as a fraction of this.
pub const whole_turn: i128 = 1 << 80

// The loads' costs have to add up to less than this.
pub const max_cost = 1 << 47

// The teeth of this many blocks add up within 32 bits.
pub const max_blocks = 2048

type Lane = Int where 0 <= it < block_size
type CostBits = Int where 0 <= it <= 47
type Row = [u16; block_size]

// A rate is in five parts, with the highest first. A weight is a scaled cost.
data Block { rates: [Row; 5], first_phases: Row, weights: Row }

// Every cost is below 2^cost_bits.
pub type Saw {
  pub readonly cost_bits: CostBits,
  blocks: List<Block> where it.size <= max_blocks,
  pub readonly loads: ProofOnly<List<Load>> = proof_only([]),
}
  claim @blocks.size == (@loads.size + block_size - 1) / block_size
  claim every number, block in @blocks { block.holds_from(number * block_size, @loads, @cost_bits) }

pub fn Saw.new(cost_bits: Int) -> Saw { Saw { cost_bits, blocks: [] } }

// Replaces the last load, or adds the next.
pub fn Saw.set(edit self, position: Size, load: Load) {
  require load.cost.bit_width() <= @cost_bits
  proved require @loads.size - 1 <= position <= @loads.size
  claim @loads == (old @loads)[..position] + [load]

  if position == @blocks.size * block_size {
    zeros = [u16(0); block_size]
    @blocks.push(Block { rates: [zeros; 5], first_phases: zeros, weights: zeros })
  }

  @blocks[position / block_size].set(position % block_size, load, @cost_bits)
  @loads = proof_only(@loads[..position] + [load])
}

inline fn Block.set(edit self, lane: Lane, load: Load, cost_bits: CostBits) {
  claim @holds(lane, load, cost_bits)
  claim every other in 0..block_size {
    other == lane
      or (@rate(other) == (old self).rate(other)
        and @first_phases[other] == (old @first_phases)[other]
        and @weights[other] == (old @weights)[other])
  }

  rate = rate_for(load)
  for part in 0..5 { @rates[part][lane] = u16.wrap(rate >> (64 - 16 * part)) }

  // Phases run a little ahead, so that one which wraps at the wrong moment is too low.
  @first_phases[lane] = u16((rate * (load.period - load.deadline)) >> 64) +% phase_error
  @weights[lane] = u16((load.cost << 16) >> cost_bits)
}

pub inline fn rate_for(load: Load) -> i128 { (whole_turn - 1) / load.period }

// A core's spare share and backlog, as in the demand test.
pub data Line { spare: u64, backlog: Int }

pub spec fn Line.is_of(self, loads: [Load]) -> Bool {
  @spare == demand.spare_of(loads)
    and (@backlog - 1) * whole_core <= demand.total_backlog(loads) <= @backlog * whole_core
}

pub spec fn Line.height(self, span: Int) -> Int { @spare * span / whole_core - @backlog }

pub fn Line.new(margin: Margin) -> Line {
  Line { spare: u64(margin.spare), backlog: Int(margin.backlog / whole_core) + 1 }
}

pub const line_error = 4

// This is never above the true line, and less than line_error below it.
pub inline fn Line.at(self, span: Int) -> Int {
  claim span >= 0, result == @height(span)

  Int(@spare.mul_high(u64(span))) - @backlog
}

// The most that errors in the phases can change teeth with this total cost.
pub fn phase_loss(cost: Int) -> Int {
  claim result * 65_536 >= cost * phase_error

  ((cost * phase_error) >> 16) + 1
}

pub inline fn mul_high(a: u16, b: u16) -> u16 { u16((u32(a) * u32(b)) >> 16) }

// This is never more than phase_loss above the true total.
inline fn Saw.height(self, span: Int) -> Int {
  proved require 0 <= span < max_time
  claim result * whole_core <= padded_teeth(@loads, span)

  // Most spans are short, and each part that they don't have saves two multiplications.
  if span >> 32 == 0 {
    @height_at(u32(span), 0, 0)
  } else if span >> 48 == 0 {
    @height_at(u32.wrap(span), u16(span >> 32), 0)
  } else {
    @height_at(u32.wrap(span), u16.wrap(span >> 32), u16(span >> 48))
  }
}

inline fn Saw.height_at(self, span: u32, high: u16, top: u16) -> Int {
  spec whole_span = span + high * (1 << 32) + top * (1 << 48)
  proved require whole_span < max_time
  claim result * whole_core <= padded_teeth(@loads, whole_span)

  (low, middle) = (u16.wrap(span), u16(span >> 16))
  var sums = [u32(0); block_size]
  for done, block in @blocks {
    invariant sums.sum() == teeth_at(@blocks[..done], whole_span)

    add_lanes(edit sums, block.teeth(low, middle, high, top))
  }

  var total: u32 = 0
  for k in 0..block_size { total += sums[k] }
  proof blocks_are_safe(self, @blocks.size, whole_span)
  Int((u64(total) << @cost_bits) >> 16)
}

// Takes the four parts of a span.
inline fn Block.teeth(self, low: u16, middle: u16, high: u16, top: u16) -> Row {
  spec span = low + middle * 65_536 + high * (1 << 32) + top * (1 << 48)
  claim result.sum() == @teeth_at(block_size, span)

  var teeth = [u16(0); block_size]
  for k in 0..block_size { teeth[k] = @tooth(k, low, middle, high, top) }

  teeth
}

inline fn Block.tooth(self, lane: Lane, low: u16, middle: u16, high: u16, top: u16) -> u16 {
  spec span = low + middle * 65_536 + high * (1 << 32) + top * (1 << 48)
  claim result == @tooth_at(lane, span)

  phase = @first_phases[lane]
    +% low *% @rates[0][lane]
    +% mul_high(low, @rates[1][lane])
    +% middle *% @rates[1][lane]
    +% mul_high(middle, @rates[2][lane])
    +% high *% @rates[2][lane]
    +% mul_high(high, @rates[3][lane])
    +% top *% @rates[3][lane]
    +% mul_high(top, @rates[4][lane])
  prove span % 65_536 == low, span / 65_536 % 65_536 == middle
  prove span / (1 << 32) % 65_536 == high, span / (1 << 48) == top
  mul_high(phase, @weights[lane])
}

inline fn add_lanes(edit sums: [u32; block_size], teeth: Row) {
  claim sums.sum() == (old sums).sum() + teeth.sum()

  for k in 0..block_size { sums[k] += u32(teeth[k]) }
}

// Where a walk ended, and how many steps it took.
pub data Walk { span: Int, steps: Int }

// Steps down from `start` as a scan would, but by a lower bound on the slack, until it reaches
// `floor` or the bound is negative. `cost` is the total of the saw's loads.
pub simd fn Saw.walk(self, line: Line, cost: Int, start: Int, floor: Int, max_steps: Int) -> Walk {
  require 0 <= floor, start < max_time
  proved require line.is_of(@loads), cost == total_cost(@loads)
  claim result.span <= start, passes_between(@loads, max(result.span, floor) + 1, start)
  claim walk_length(@loads, start, floor) <= result.steps + walk_length(@loads, result.span, floor)

  loss = phase_loss(cost)
  var span = start, steps = 0
  while span > floor and steps < max_steps {
    slack = @height(span) + (line.at(span) - loss)
    if slack < 0 { break }
    prove slack <= span - demand.demand(@loads, span) by {
      slack_is_line_plus_teeth(@loads, span)
      padding_adds_up(@loads, span)
    }

    proof demand.skip_is_safe(@loads, span)
    proof demand.walks_grow(@loads, demand.next_checkpoint(@loads, span), span - slack - 1, floor)
    span -= slack + 1
    steps += 1
  }

  Walk { span, steps }
}
