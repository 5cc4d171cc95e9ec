// Rules out the cores that plainly can't take a load, without a demand test. Its numbers are all
// rounded in the load's favor, so a core that it rules out really would be overloaded.
import masks
import ./demand { Core, Load, Ticks, whole_core }
import ./sawtooth { mul_high }

part proofs/sieve

const group_size = 64
const pinches_per_core = 8

// A time, in the sieve's own unit.
type Units = u32 where it < 1 << 30

// A span in which a core has much work due. One that has stopped a load is likely to stop the next.
pub data Pinch { span: Int, due: Int }

pub spec fn Pinch.is_of(self, loads: [Load]) -> Bool {
  0 <= @due <= @span and @due <= demand.demand(loads, @span)
}

// Shortens the span to the last deadline in it.
pub fn Pinch.within(core: Core, span: Int) -> Pinch {
  proved require span >= 0
  claim result.is_of(core.loads)

  var due = 0, last_deadline = 0
  for done, load in core.loads {
    invariant last_deadline >= 0, 0 <= due <= demand.demand(core.loads[..done], last_deadline)

    spec earlier = last_deadline
    jobs = (span + load.period - load.deadline) / load.period
    due += jobs * load.cost
    last_deadline = max(last_deadline, (jobs - 1) * load.period + load.deadline)
    proof demand.demand_grows(core.loads[..done], earlier, last_deadline)
  }

  Pinch { span: last_deadline, due }
}

// A core's latest pinches, newest first. It only gains work, so they never become wrong.
data Pinches { spans: [Units; pinches_per_core], dues: [Units; pinches_per_core] }

type CoarseBits = Int where 0 <= it < 63
type Row = [u16; group_size]

// Rough facts about each core, which are tried for a whole group at once.
data Group {
  spares: Row,  // The spare share.
  gaps: Row,    // The least idle time that any pinch has left.
  lags: Row,    // The most that the work due can trail the core's share of a span.
  spans: Row,   // The pinch that has the least idle time for its length,
  idles: Row,   // and that idle time.
}

pub type Sieve {
  unit_bits: Int where 0 <= it < 64,
  coarse_bits: CoarseBits,  // A group's spans have this unit, and its work twice that.
  pinches: List<Pinches>,
  groups: List<Group>,
  most_spare: List<[u16; group_size]>,              // This has an entry for each group.
  pub readonly loads: ProofOnly<List<List<Load>>>,  // What each core runs.
}
  claim @pinches.size == @loads.size, @groups.size == (@loads.size + group_size - 1) / group_size
  claim @most_spare.size == (@groups.size + group_size - 1) / group_size
  claim every index, loads in @loads { @pinches[index].are_of(loads, 1 << @unit_bits) }
  claim every index, loads in @loads {
    @groups[index / group_size].facts(index % group_size).are_of(loads, 1 << @coarse_bits)
  }
  claim every number, group in @groups {
    every spare in group.spares {
      spare <= @most_spare[number / group_size][number % group_size]
    }
  }

// No core from `first` up to `end` could take the load.
pub spec fn Sieve.all_refuse(self, load: Load, first: Int, end: Int) -> Bool {
  every index, loads in @loads {
    if first <= index < end { refuses(loads, load) }
  }
}

// A load, with what the sieve needs to know about it.
pub type Probe {
  pub readonly load: Load,
  pub readonly share: i128,
  spare: u16,
  gap: u16,
  coarse_cost: u16,
  coarse_deadline: u16,
  cost: Units,
  deadline: Units,
  period: Units,
  lead: Units,
  reciprocal: u32 where it <= 1 << 31,  // This is 2^31 over the period.
}
  claim @share == whole_core * @load.cost / @load.period
  claim @spare * (1 << 49) <= @share
  claim @gap == if @load.cost == @load.deadline { rough_time_of(@load.cost) } else { 0 }
  claim @lead == @period - @deadline, @reciprocal * @period <= 1 << 31

// The unit leaves room for spans of 64 times the longest period.
pub fn Sieve.new(cores: Size, longest_period: Ticks) -> Sieve {
  claim result.loads.size == cores, every loads in result.loads { loads.is_empty() }

  spare = rough_share(whole_core)
  unknown: Row = [u16.max_value(); group_size]

  // A lag starts with what rounding can take from a spare share of a span.
  group = Group {
    spares: [spare; group_size],
    gaps: unknown,
    lags: [2; group_size],
    spans: [0; group_size],
    idles: unknown,
  }

  group_count = cores.ceil_div(group_size)
  coarse_bits = max(longest_period.bit_width() - 15, 0)
  Sieve {
    unit_bits: max(longest_period.bit_width() - 24, 0),
    coarse_bits,
    pinches: List.filled(cores, Pinches {
      spans: [0; pinches_per_core],
      dues: [0; pinches_per_core],
    }),
    groups: List.filled(group_count, group),
    most_spare: List.filled(group_count.ceil_div(group_size), [spare; group_size]),
    loads: proof_only(range_list(0, cores).map(_ => List<Load>())),
  }
}

pub inline fn Sieve.probe(self, load: Load) -> Probe {
  claim result.load == load, @can_read(result)

  share = load.share()
  deadline = Units(@round_up(load.deadline))
  period = Units(@round_up(load.period))
  Probe {
    load,
    share,
    spare: rough_share(share),
    gap: if load.cost == load.deadline { rough_time(load.cost) } else { 0 },
    coarse_cost: u16(load.cost >> (@coarse_bits + 1)),
    coarse_deadline: u16((load.deadline >> @coarse_bits) + 1),
    cost: Units(load.cost >> @unit_bits),
    deadline,
    period,
    lead: period - deadline,
    reciprocal: (1 << 31) / period,
  }
}

fn Sieve.round_up(self, ticks: Int) -> Int { ((ticks - 1) >> @unit_bits) + 1 }

// These two keep their numbers' order, though close ones may become equal.
fn rough_share(share: i128) -> u16 { u16(share >> 49) }

fn rough_time(ticks: Int) -> u16 {
  claim if ticks >= 0 { result == rough_time_of(ticks) }

  dropped = max(ticks.bit_width() - 10, 0)
  u16((dropped << 9) + (ticks >> dropped))
}

// The load has just been added to the core.
pub simd fn Sieve.note_load(edit self, index: Size, core: Core, load: Load) {
  proved require index < @loads.size, core.loads == @loads[index] + [load]
  claim @loads == (old @loads).with_item_at(index, core.loads)

  group = index / group_size
  spec before = @groups[group].facts(index % group_size)
  edit lag = @groups[group].lags[index % group_size]
  more = Int(i128(load.cost) * load.deadline / load.period) >> (@coarse_bits + 1)
  prove more == (lag_of(load) - 1) / (2 * (1 << @coarse_bits))
  lag = lag.saturating_add(u16(more + 1))  // No cost comes near the largest lag.

  lane = u16(index % group_size)
  spare = rough_share(whole_core - core.share)
  var spares = @groups[group].spares, most: u16 = 0
  for k in 0..group_size {
    spares[k] = if u16(k) == lane { spare } else { spares[k] }
  }

  for k in 0..group_size { most = max(most, spares[k]) }
  @groups[group].spares = spares
  @most_spare[group / group_size][group % group_size] = most
  proof facts_follow_load(
    @loads[index],
    load,
    before,
    @groups[group].facts(index % group_size),
    1 << @coarse_bits,
  )
  proof pinches_follow_load(@loads[index], load, @pinches[index], 1 << @unit_bits)
  @loads = proof_only(@loads.with_item_at(index, core.loads))
}

pub fn Sieve.note_pinch(edit self, index: Size, pinch: Pinch) {
  proved require index < @loads.size, pinch.is_of(@loads[index])

  if pinch.due == 0 { return }
  span = @round_up(pinch.span)
  loads: ProofOnly<List<Load>> = proof_only(@loads[index])
  @groups[index / group_size].note_pinch(index % group_size, pinch, @coarse_bits, loads)

  units = Units.of(span) else return
  proof demand.demand_grows(loads, pinch.span, units * (1 << @unit_bits))
  prove @pinches[index].are_of(loads, 1 << @unit_bits)
  @pinches[index].push(units, Units(pinch.due >> @unit_bits))
}

inline fn Group.note_pinch(
  edit self,
  lane: masks.Lane64,
  pinch: Pinch,
  coarse_bits: CoarseBits,
  loads: ProofOnly<List<Load>>,
) {
  spec coarse = 1 << coarse_bits
  proved require pinch.is_of(loads), pinch.due > 0, @facts(lane).are_of(loads, coarse)
  claim @facts(lane).are_of(loads, coarse)
  claim every other in 0..group_size { other == lane or @facts(other) == (old self).facts(other) }

  proof pinch_leaves_gap(loads, pinch)
  @gaps[lane] = min(@gaps[lane], rough_time(pinch.span - pinch.due))
  idle = ((pinch.span - pinch.due) >> (coarse_bits + 1)) + 1
  if u16.of(pinch.span >> coarse_bits) is some(span)
      and idle * @spans[lane] < Int(@idles[lane]) * span {
    proof pinch_leaves_idle(loads, pinch, span * coarse, idle * 2 * coarse)
    (@spans[lane], @idles[lane]) = (span, u16(idle))
  }
}

inline fn Pinches.push(edit self, span: Units, due: Units) {
  claim @spans[0] == span, @dues[0] == due
  claim every k in 1..pinches_per_core {
    @spans[k] == (old @spans)[k - 1] and @dues[k] == (old @dues)[k - 1]
  }

  for k in reverse 1..pinches_per_core {
    @spans[k] = @spans[k - 1]
    @dues[k] = @dues[k - 1]
  }

  (@spans[0], @dues[0]) = (span, due)
}

// Returns the first core from `start` on that isn't ruled out.
pub simd fn Sieve.next(self, probe: Probe, start: Size) -> Size? {
  proved require @can_read(probe)

  // It never skips a core that has room.
  claim @all_refuse(probe.load, start, result else @loads.size)

  proof ruled_out_refuses(self, probe)
  first_group = start / group_size
  for row in first_group / group_size..@most_spare.size {
    invariant @all_refuse(probe.load, start, row * group_size * group_size)

    var open = @open_groups(row, probe) & lanes_from(first_group - row * group_size)
    while open != 0 {
      invariant every index, loads in @loads {
        if start <= index and index / group_size / group_size == row {
          has_bit(open, index / group_size % group_size) or refuses(loads, probe.load)
        }
      }

      group = row * group_size + masks.first_set_bit(open)
      var roomy = (try @groups.get(group)).roomy(probe) & lanes_from(start - group * group_size)
      while roomy != 0 {
        invariant every index, loads in @loads {
          if start <= index and index / group_size == group {
            has_bit(roomy, index % group_size) or refuses(loads, probe.load)
          }
        }

        index = group * group_size + masks.first_set_bit(roomy)
        if index >= @pinches.size { return none }
        if not @has_pinch_for(index, probe) { return index }
        roomy = masks.clear_first_set_bit(roomy)
      }

      open = masks.clear_first_set_bit(open)
    }
  }

  none
}

// Returns the last core before `end` that isn't ruled out.
pub simd fn Sieve.previous(self, probe: Probe, end: Size) -> Size? {
  proved require @can_read(probe)
  claim @all_refuse(probe.load, if result is some(found) { found + 1 } else { 0 }, end)

  proof ruled_out_refuses(self, probe)
  var wanted = u64.max_value() >> (end.round_up(group_size) - end)
  for group in reverse 0..end.ceil_div(group_size) {
    invariant @all_refuse(probe.load, group * group_size, end)
    invariant every k in 0..group_size { has_bit(wanted, k) or (group - 1) * group_size + k >= end }

    var roomy = @groups[group].roomy(probe) & wanted
    while roomy != 0 {
      invariant every index, loads in @loads {
        if index < end and index / group_size == group {
          has_bit(roomy, index % group_size) or refuses(loads, probe.load)
        }
      }

      lane = roomy.bit_width() - 1
      index = group * group_size + lane
      if not @has_pinch_for(index, probe) { return index }
      roomy ^= u64(1) << lane
    }

    wanted = lanes_from(0)
  }

  none
}

inline fn Sieve.open_groups(self, row: Size, probe: Probe) -> u64 {
  claim row < @most_spare.size
  claim every k in 0..group_size { has_bit(result, k) == (@most_spare[row][k] >= probe.spare) }

  most = @most_spare[row]
  masks.bitmask_x64(k => most[k] >= probe.spare)
}

// The last two ask whether the load's first job fits by its deadline, and its share in a pinch.
inline fn Group.roomy(self, probe: Probe) -> u64 {
  claim every k in 0..group_size { has_bit(result, k) == @facts(k).leave_room(probe) }

  open = masks.bitmask_x64(k => (@spares[k] >= probe.spare) & (@gaps[k] >= probe.gap))
  job_fits = masks.bitmask_x64(
    k => probe.coarse_cost.saturating_sub(@lags[k]) <= mul_high(@spares[k], probe.coarse_deadline)
  )
  share_fits = masks.bitmask_x64(
    k => mul_high(@spans[k].saturating_sub(probe.coarse_deadline), probe.spare) <= @idles[k]
  )
  open & job_fits & share_fits
}

// Lists the cores whose spare share might be enough, whatever else is known about them.
pub simd fn Sieve.with_share_for(self, probe: Probe) -> List<Size> {
  claim every index, loads in @loads { result.has(index) or refuses(loads, probe.load) }

  proof short_spares_refuse(self, probe)
  var found = List<Size>()
  for number, group in @groups {
    var roomy = masks.bitmask_x64(k => group.spares[k] >= probe.spare)
    while roomy != 0 {
      invariant every other, loads in @loads {
        other / group_size > number
          or (other / group_size == number and has_bit(roomy, other % group_size))
          or found.has(other)
          or refuses(loads, probe.load)
      }

      index = number * group_size + masks.first_set_bit(roomy)
      if index < @pinches.size { found.push(index) }
      roomy = masks.clear_first_set_bit(roomy)
    }
  }

  found
}

fn lanes_from(first: Int) -> u64 {
  claim every k in max(first, 0)..group_size { has_bit(result, k) }

  u64.max_value() <<% max(first, 0)
}

pub simd fn Sieve.is_pinched(self, index: Size, probe: Probe) -> Bool {
  proved require @can_read(probe)
  claim if result and index < @loads.size { refuses(@loads[index], probe.load) }

  @groups[index / group_size].gaps[index % group_size] < probe.gap or @has_pinch_for(index, probe)
}

inline fn Sieve.has_pinch_for(self, index: Size, probe: Probe) -> Bool {
  proved require @can_read(probe)
  claim index < @loads.size
  claim if result { refuses(@loads[index], probe.load) }

  known = @pinches[index]
  prove known.are_of(@loads[index], @unit())
  prove every k in 0..pinches_per_core {
    if probe.is_stopped(known.spans[k], known.dues[k]) { refuses(@loads[index], probe.load) }
  } by {
    pinch_refuses(@loads[index], known.spans[k], known.dues[k], @unit(), probe)
  }

  known.stop(probe)
}

// Tries each pinch as it is, and stretched to the load's next deadline. Multiplying by the
// reciprocal may count one job too few, but never one too many.
inline fn Pinches.stop(self, probe: Probe) -> Bool {
  claim if result {
    any k in 0..pinches_per_core { probe.is_stopped(@spans[k], @dues[k]) }
  }

  var overloads: u8 = 0
  for k in 0..pinches_per_core {
    span = u64(@spans[k])
    jobs = u32((u64(@spans[k] + probe.lead) * u64(probe.reciprocal)) >> 31)
    due = u64(@dues[k]) + u64(jobs) * u64(probe.cost)
    stretched = max(span, u64(jobs) * u64(probe.period) + u64(probe.deadline))
    overloads |= if (due > span) | (due + u64(probe.cost) > stretched) { u8(1) << k } else { 0 }
  }

  overloads != 0
}
