// Why a saw's bound is never above the true slack. Work is in the shares' fixed point here, so a
// tick of it is whole_core.
part of sawtooth

pub spec fn total_cost(loads: [Load]) -> Int { loads.sum(load => load.cost) }

// The slack is a line plus the teeth

pub spec fn true_line(loads: [Load], span: Int) -> Int {
  demand.spare_of(loads) * span - demand.total_backlog(loads)
}

pub spec fn true_tooth(load: Load, span: Int) -> Int {
  opaque

  (demand.share_of(load) + 1) * span
    + demand.backlog_of(load)
    - demand.demand_of(load, span) * whole_core
}

pub spec fn true_teeth(loads: [Load], span: Int) -> Int {
  loads.sum(load => true_tooth(load, span))
}

pub proof fn slack_is_line_plus_teeth(loads: [Load], span: Int) {
  claim (span - demand.demand(loads, span)) * whole_core
    == true_line(loads, span) + true_teeth(loads, span)

  if loads.size > 0 { slack_is_line_plus_teeth(loads[..loads.size - 1], span) }
}

pub proof fn line_is_below(line: Line, loads: [Load], span: Int) {
  require line.is_of(loads), span >= 0
  claim line.height(span) * whole_core <= true_line(loads, span)
}

// Phases

// The most that the teeth can seem to be, with their phases running ahead.
pub spec fn padded_tooth(load: Load, span: Int) -> Int {
  true_tooth(load, span) + phase_error * load.cost * (1 << 48)
}

pub spec fn padded_teeth(loads: [Load], span: Int) -> Int {
  loads.sum(load => padded_tooth(load, span))
}

pub proof fn padding_adds_up(loads: [Load], span: Int) {
  claim padded_teeth(loads, span)
    == true_teeth(loads, span) + phase_error * total_cost(loads) * (1 << 48)
}

pub spec fn rate_of(load: Load) -> Int { (whole_turn - 1) / load.period }

// Before it wraps, a phase is from 1 to phase_error ahead of where its rate would put it.
pub spec fn is_ahead(unwrapped: Int, load: Load, span: Int) -> Bool {
  exact = rate_of(load) * (span + load.period - load.deadline)
  exact + (1 << 64) <= unwrapped * (1 << 64) <= exact + phase_error * (1 << 64)
}

// A phase that's ahead has wrapped at least as often as the true one.
pub proof fn phase_is_safe(unwrapped: Int, load: Load, span: Int) {
  require 0 <= span < max_time, is_ahead(unwrapped, load, span)
  claim unwrapped >= 0
  claim unwrapped % 65_536 * load.cost * (1 << 48) <= padded_tooth(load, span)

  spec time = span + load.period - load.deadline
  spec jobs = time / load.period
  spec rate = rate_of(load)
  prove rate * load.period <= whole_turn <= (rate + 1) * load.period
  mul_monotonic(whole_turn, (rate + 1) * load.period, jobs)
  mul_monotonic(jobs * load.period, time, rate + 1)

  // The rate is rounded down, but below max_time that loses less than the phase is ahead by.
  prove jobs * 65_536 <= unwrapped
  mul_monotonic(
    unwrapped % 65_536 * (1 << 64),
    rate * time + phase_error * (1 << 64) - jobs * whole_turn,
    load.cost,
  )
  mul_monotonic(rate * load.cost, (demand.share_of(load) + 1) * 65_536, time)
  prove demand.demand_of(load, span) == jobs * load.cost
}

// One lane of a saw

spec fn Block.rate(self, lane: Lane) -> Int {
  Int(@rates[0][lane]) * (1 << 64)
    + Int(@rates[1][lane]) * (1 << 48)
    + Int(@rates[2][lane]) * (1 << 32)
    + Int(@rates[3][lane]) * (1 << 16)
    + @rates[4][lane]
}

spec fn Block.holds(self, lane: Lane, load: Load, cost_bits: CostBits) -> Bool {
  @rate(lane) == rate_of(load)
    and @first_phases[lane] == first_phase_of(load) % 65_536
    and @weights[lane] * (1 << cost_bits) <= load.cost * 65_536
}

spec fn first_phase_of(load: Load) -> Int {
  rate_of(load) * (load.period - load.deadline) / (1 << 64) + phase_error
}

// How far the lane's phase moves over a span that has these four parts.
spec fn Block.advance(self, lane: Lane, low: Int, middle: Int, high: Int, top: Int) -> Int {
  low * @rates[0][lane]
    + low * @rates[1][lane] / 65_536
    + middle * @rates[1][lane]
    + middle * @rates[2][lane] / 65_536
    + high * @rates[2][lane]
    + high * @rates[3][lane] / 65_536
    + top * @rates[3][lane]
    + top * @rates[4][lane] / 65_536
}

// The whole turns that `advance` leaves out.
spec fn Block.turns(self, lane: Lane, middle: Int, high: Int, top: Int) -> Int {
  middle * @rates[0][lane]
    + high * @rates[1][lane]
    + high * @rates[0][lane] * 65_536
    + top * @rates[2][lane]
    + top * @rates[1][lane] * 65_536
    + top * @rates[0][lane] * (1 << 32)
}

spec fn Block.tooth_at(self, lane: Int, span: Int) -> Int {
  opaque

  if not 0 <= lane < block_size { return 0 }
  moved = @advance(
    lane,
    span % 65_536,
    span / 65_536 % 65_536,
    span / (1 << 32) % 65_536,
    span / (1 << 48),
  )
  (@first_phases[lane] + moved) % 65_536 * @weights[lane] / 65_536
}

proof fn advance_is_close(block: Block, lane: Lane, low: u16, middle: u16, high: u16, top: u16) {
  spec exact = block.rate(lane) * (low + middle * 65_536 + high * (1 << 32) + top * (1 << 48))
  spec turns = block.turns(lane, middle, high, top)
  claim exact - 7 * (1 << 64)
    <= (block.advance(lane, low, middle, high, top) + turns * 65_536) * (1 << 64)
    <= exact
}

proof fn lane_is_safe(block: Block, lane: Lane, load: Load, cost_bits: CostBits, span: Int) {
  require block.holds(lane, load, cost_bits), 0 <= span < max_time
  claim block.tooth_at(lane, span) * (1 << cost_bits) * (1 << 48) <= padded_tooth(load, span)

  spec low = u16(span % 65_536)
  spec middle = u16(span / 65_536 % 65_536)
  spec high = u16(span / (1 << 32) % 65_536)
  spec top = u16(span / (1 << 48))
  advance_is_close(block, lane, low, middle, high, top)
  spec turns = block.turns(lane, middle, high, top)
  spec moved = block.advance(lane, low, middle, high, top)
  spec unwrapped = first_phase_of(load) + moved + turns * 65_536
  phase_is_safe(unwrapped, load, span)
  spec phase = unwrapped % 65_536
  weighing_rounds_down(phase, block.weights[lane], 1 << cost_bits, load.cost * 65_536)
}

pub proof fn weighing_rounds_down(phase: Int, weight: Int, scale: Int, most: Int) {
  require phase >= 0, weight >= 0, scale >= 0, weight * scale <= most
  claim phase * weight / 65_536 * scale * 65_536 <= phase * most

  mul_monotonic(phase * weight / 65_536 * 65_536, phase * weight, scale)
}

// The whole saw

// The block has the loads from `first` on, and any lanes that are left over weigh nothing.
spec fn Block.holds_from(self, first: Int, loads: [Load], cost_bits: CostBits) -> Bool {
  every lane in 0..block_size {
    if loads.get(first + lane) is some(load) {
      @holds(lane, load, cost_bits)
    } else {
      @weights[lane] == 0
    }
  }
}

spec fn Block.teeth_at(self, lanes: Int, span: Int) -> Int {
  range_list(0, lanes).sum(lane => @tooth_at(lane, span))
}

spec fn teeth_at(blocks: [Block], span: Int) -> Int {
  blocks.sum(block => block.teeth_at(block_size, span))
}

proof fn lanes_are_safe(saw: Saw, number: Int, lanes: Int, span: Int) {
  require 0 <= number < saw.blocks.size, 0 <= lanes <= block_size, 0 <= span < max_time

  spec first = number * block_size
  claim saw.blocks[number].teeth_at(lanes, span) * (1 << saw.cost_bits) * (1 << 48)
    <= padded_teeth(saw.loads[..min(first + lanes, saw.loads.size)], span)
      - padded_teeth(saw.loads[..min(first, saw.loads.size)], span)

  decreases lanes

  if lanes > 0 {
    spec block = saw.blocks[number]
    lanes_are_safe(saw, number, lanes - 1, span)
    prove block.teeth_at(lanes, span)
      == block.teeth_at(lanes - 1, span) + block.tooth_at(lanes - 1, span)
    if saw.loads.get(first + lanes - 1) is some(load) {
      lane_is_safe(block, lanes - 1, load, saw.cost_bits, span)
    }
  }
}

proof fn blocks_are_safe(saw: Saw, count: Int, span: Int) {
  require 0 <= count <= saw.blocks.size, 0 <= span < max_time
  claim teeth_at(saw.blocks[..count], span) * (1 << saw.cost_bits) * (1 << 48)
    <= padded_teeth(saw.loads[..min(count * block_size, saw.loads.size)], span)
  decreases count

  if count > 0 {
    blocks_are_safe(saw, count - 1, span)
    lanes_are_safe(saw, count - 1, block_size, span)
  }
}
