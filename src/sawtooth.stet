// Bounds the slack that a crowded core has in a span, 32 loads at a time and with no division.
//
// The slack is the span less the work that's due in it. That's a straight line, which the core's
// totals give, plus a sawtooth for each load. A tooth rises from 0 at one of the load's deadlines
// to its cost just before the next. Its phase says how far it has got, as a fraction of 2^16.
import ./demand { Load, whole_core }

pub const block_size = 32

// Phases are accurate to within phase_error for periods and spans that are shorter than this.
pub const max_time = 1 << 47
pub const phase_error = 8

// The teeth of this many blocks add up within 32 bits.
pub const max_blocks = 2048

type Row = [u16; block_size]

// A rate is 2^64 over the period, in four parts with the highest first. A weight is a scaled cost.
data Block { rates: [Row; 4], first_phases: Row, weights: Row }

// Every cost is below 2^cost_bits.
pub type Saw {
  pub readonly cost_bits: Int where 0 <= it <= 47,
  blocks: List<Block> where it.size <= max_blocks,
}

pub fn Saw.new(cost_bits: Int) -> Saw { Saw { cost_bits, blocks: [] } }

// Replaces a load, or adds the next.
pub fn Saw.set(edit self, position: Size, load: Load) {
  require load.period < max_time, load.cost.bit_width() <= @cost_bits

  if position == @blocks.size * block_size {
    zeros = [u16(0); block_size]
    @blocks.push(Block { rates: [zeros; 4], first_phases: zeros, weights: zeros })
  }

  edit block = @blocks[position / block_size]
  lane = position % block_size
  rate = u64.max_value() / u64(load.period)
  for part in 0..4 { block.rates[part][lane] = u16.wrap(rate >> (48 - 16 * part)) }

  // Phases run a little ahead, so that one which wraps at the wrong moment is too low.
  block.first_phases[lane] = u16((rate * u64(load.period - load.deadline)) >> 48) +% phase_error
  block.weights[lane] = u16((load.cost << 16) >> @cost_bits)
}

// A core's spare share and backlog, as in the demand test.
pub data Line { spare: u64, backlog: Int }

pub fn Line.new(spare: i128, backlog: i128) -> Line {
  Line { spare: u64(spare), backlog: Int(backlog / whole_core) + 1 }
}

pub const line_error = 4

// This is never above the true line, and less than line_error below it.
pub inline fn Line.at(self, span: Int) -> Int { Int(@spare.mul_high(u64(span))) - @backlog }

// The most that errors in the phases can change teeth with this total cost.
pub fn phase_loss(cost: Int) -> Int { ((cost * phase_error) >> 16) + 1 }

pub inline fn mul_high(a: u16, b: u16) -> u16 { u16((u32(a) * u32(b)) >> 16) }

// This is never more than phase_loss above the true total.
inline fn Saw.height(self, span: Int) -> Int {
  // Most spans have no high part, which saves two multiplications in seven.
  if span >> 32 == 0 {
    @height_at(u32(span), 0)
  } else {
    @height_at(u32.wrap(span), u16(span >> 32))
  }
}

inline fn Saw.height_at(self, span: u32, high: u16) -> Int {
  (low, middle) = (u16.wrap(span), u16(span >> 16))
  var sums = [u32(0); block_size]
  for block in @blocks {
    var teeth = [u16(0); block_size]
    for k in 0..block_size {
      phase = block.first_phases[k]
        +% low *% block.rates[0][k]
        +% mul_high(low, block.rates[1][k])
        +% middle *% block.rates[1][k]
        +% mul_high(middle, block.rates[2][k])
        +% high *% block.rates[2][k]
        +% mul_high(high, block.rates[3][k])
      teeth[k] = mul_high(phase, block.weights[k])
    }

    for k in 0..block_size { sums[k] += u32(teeth[k]) }
  }

  var total: u32 = 0
  for k in 0..block_size { total += sums[k] }
  Int((u64(total) << @cost_bits) >> 16)
}

// Where a walk ended, and how many steps it took.
pub data Walk { span: Int, steps: Int }

// Steps down from `start` as a scan would, but by a lower bound on the slack, until it reaches
// `floor` or the bound is negative. `cost` is the total of the saw's loads.
pub simd fn Saw.walk(self, line: Line, cost: Int, start: Int, floor: Int, max_steps: Int) -> Walk {
  require 0 <= floor, start < max_time

  loss = phase_loss(cost)
  var span = start, steps = 0
  while span > floor and steps < max_steps {
    slack = @height(span) + (line.at(span) - loss)
    if slack < 0 { break }
    span -= slack + 1
    steps += 1
  }

  Walk { span, steps }
}
