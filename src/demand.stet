// The demand test for one core that runs the job with the earliest deadline first. The core meets
// every deadline if, in every span of time, the work that's due fits in the span. The worst span is
// one at whose start every load releases a job.
import big { Nat }

part proofs/demand, proofs/effort

// These two keep every sum in the test within 64 bits.
pub const max_ticks = 1_000_000_000_000_000_000
pub const max_horizon = 4 * max_ticks

// A scan has fewer windows than this.
pub const max_windows = 64

// A share of a core is a fixed-point number, and this is all of it.
pub const whole_core: i128 = 0x1_0000_0000_0000_0000

pub type Ticks = Int where 1 <= it <= max_ticks

// A job that needs `cost` ticks is released once in every `period`, and is due `deadline` later.
pub data Load { cost: Ticks, deadline: Ticks, period: Ticks } where cost <= deadline <= period

// The work of the jobs that are both released and due within a span.
pub spec fn demand_of(load: Load, span: Int) -> Int {
  if span < load.deadline { 0 } else { ((span - load.deadline) / load.period + 1) * load.cost }
}

pub spec fn demand(loads: [Load], span: Int) -> Int { loads.sum(load => demand_of(load, span)) }

// A length of time that isn't limited to 64 bits.
pub spec data Span { ticks: Int }

// The demand test, with nothing skipped and no horizon.
pub spec fn passes(loads: [Load]) -> Bool {
  every span: Span {
    if span.ticks >= 0 { demand(loads, span.ticks) <= span.ticks }
  }
}

// More work is due in this span than fits.
pub spec fn overloads(loads: [Load], span: Int) -> Bool { span >= 0 and demand(loads, span) > span }

// What any demand test answers. An overload comes with a span in which more work is due than fits,
// unless the shares alone show it. A test is undecided if it runs out of checkpoints, or would have
// to look beyond max_horizon.
pub type Verdict = fits | overloaded(Int?) | undecided

// An overload's span is given, and more work is due in it than fits.
pub spec fn names_overload(loads: [Load], span: Int?) -> Bool {
  span is some(ticks) and overloads(loads, ticks)
}

// The totals let most tests finish without reading the loads.
pub type Core {
  pub readonly loads: List<Load>,
  pub readonly cost: Int,
  pub readonly share: i128,
  pub readonly backlog: i128,
}
  claim passes(@loads)
  claim @cost == @loads.sum(load => load.cost)
  claim @share == total_share(@loads), @backlog == total_backlog(@loads)

pub fn Core.new() -> Core { Core { loads: [], cost: 0, share: 0, backlog: 0 } }

pub fn Core.add(edit self, load: Load) {
  proved require passes(@loads + [load])
  claim @loads == old @loads + [load]

  share = load.share()
  @loads.push(load)
  @cost += load.cost
  @share += share
  @backlog += load.backlog(share)
}

// What a core's totals would come to with one more load. `spare` is the share that's sure to be
// left, which allows for rounding having taken less than 1 from each load's.
pub data Margin { spare: i128, backlog: i128 }

// `share` is the extra load's, which callers often have already.
pub inline fn Core.margin_with(self, extra: Load, share: i128) -> Margin {
  Margin {
    spare: whole_core - (@share + share + @loads.size + 1),
    backlog: @backlog + extra.backlog(share),
  }
}

// Whether one more load's share would make the core more than full, though shares are rounded down.
pub inline fn Core.is_overfilled_by(self, share: i128) -> Bool { @share + share > whole_core }

// Whether the spare share absorbs the backlog by max_horizon.
pub inline fn Margin.has_horizon(self) -> Bool { @spare > 0 and @backlog <= @spare * max_horizon }

// When the spare share has absorbed the backlog.
pub inline fn Margin.horizon(self) -> Int { Int(@backlog / @spare) }

// There's enough to spare for the backlog to set a horizon. The shortcuts only handle such loads.
pub spec fn have_horizon(loads: [Load]) -> Bool {
  spare_of(loads) > 0 and backlog_horizon(loads) <= max_horizon
}

pub spec fn horizon_of(loads: [Load], extra: Load) -> Int {
  min(backlog_horizon(loads + [extra]), cycle_of(loads, extra))
}

pub spec fn effort_needed(loads: [Load], extra: Load) -> Int {
  scan_length(loads + [extra], extra.deadline - 1, horizon_of(loads, extra))
}

// A scan starts each window at most twice as far out as it has cleared, so it can't look at this
// span unless it has the effort to get half way there.
pub spec fn is_in_reach(loads: [Load], extra: Load, span: Int, effort: Int) -> Bool {
  walk_length(loads + [extra], span / 2, extra.deadline - 1) <= effort
}

pub spec fn has_overload_in_reach(loads: [Load], extra: Load, effort: Int) -> Bool {
  any span in extra.deadline..=min(horizon_of(loads, extra), max_horizon) {
    overloads(loads + [extra], span) and is_in_reach(loads, extra, span, effort)
  }
}

// Tests whether the core could take one more load, and looks at no more than `effort`
// checkpoints.
pub fn Core.verdict_on(self, extra: Load, effort: Size) -> Verdict {
  claim if result is :fits { passes(@loads + [extra]) }
  claim if result is :overloaded(_) { not passes(@loads + [extra]) }
  claim if result is :overloaded(some(span)) { overloads(@loads + [extra], span) }
  claim if result is :overloaded(_) and spare_of(@loads + [extra]) > 0 {
    has_overload_in_reach(@loads, extra, effort)
  }

  claim if have_horizon(@loads + [extra]) and passes(@loads + [extra]) {
    (result is :fits) == (effort_needed(@loads, extra) <= effort)
  }

  spec all = @loads + [extra]
  share = extra.share()
  if @is_overfilled_by(share) {
    proof excess_share_fails(all)
    return :overloaded(none)
  }

  // Only if rounding could matter are the shares added exactly.
  margin = @margin_with(extra, share)
  if margin.spare <= 0 and exceeds_one_core(@loads + [extra]) { return :overloaded(none) }

  if margin.backlog == 0 {
    proof passes_without_backlog(all)
    return :fits
  }

  @verdict_of_scan(extra, @horizon(extra), effort)
}

pub inline fn Core.verdict_of_scan(self, extra: Load, horizon: Int?, effort: Size) -> Verdict {
  verdict = scan(@loads, extra, horizon else max_horizon, effort, _ => {})
  if verdict is :fits and horizon is none { :undecided } else { verdict }
}

// Returns the longest span that has to be tested, or none if that's beyond max_horizon.
//
// Demand can't overtake time once the spare share has absorbed the backlog. And it repeats after a
// hyperperiod, so a first miss can't come later than that either.
pub fn Core.horizon(self, extra: Load) -> Int? {
  claim if have_horizon(@loads + [extra]) {
    result is some(span) and span == horizon_of(@loads, extra)
  }

  claim if spare_of(@loads + [extra]) > 0 {
    (result else max_horizon) == min(horizon_of(@loads, extra), max_horizon)
  }

  claim if result is some(span) and passes_up_to(@loads + [extra], span) {
    passes(@loads + [extra])
  }

  spec all = @loads + [extra]
  Margin { spare, backlog } = @margin_with(extra, extra.share())
  cycle = hyperperiod(@loads, extra)
  if spare > 0 and backlog / spare <= (cycle else max_horizon) {
    proof backlog_sets_horizon(all, spare, backlog / spare)
    return Int(backlog / spare)
  }

  proof if cycle is some(length) { cycle_is_horizon(all, length) }
  cycle
}

// Looks for a span of up to `horizon` ticks in which more work is due than fits.
//
// If `due` ticks of work fit in some span, then every shorter span down to `due` is safe too, so
// the search jumps over them all. That's Zhang and Burns's QPA. Here it runs in windows that double
// in size, since most overloads come early and the horizon can be far away. It passes each
// checkpoint to `visit`.
pub fn scan(loads: [Load], extra: Load, horizon: Int, effort: Size, visit: fn(Int)) -> Verdict {
  claim if result is :fits and passes(loads) { passes_up_to(loads + [extra], horizon) }
  claim if result is :overloaded(span) { names_overload(loads + [extra], span) }
  claim if result is :overloaded(some(span)) {
    extra.deadline <= span <= horizon and is_in_reach(loads, extra, span, effort)
  }

  spec all = loads + [extra]
  spec needed = scan_length(all, extra.deadline - 1, horizon)
  claim if result is :fits { needed <= effort }
  claim if result is :undecided { needed > effort }

  // Before the extra load's first deadline, the core is as it was.
  var cleared = extra.deadline - 1, checkpoints = 0
  while cleared < horizon {
    // Every span up to `cleared` is safe, whether it was looked at or skipped.
    invariant if passes(loads) { passes_up_to(all, cleared) }
    invariant walk_length(all, cleared, extra.deadline - 1) <= checkpoints
    invariant cleared >= extra.deadline - 1,
      checkpoints <= effort,
      checkpoints + scan_length(all, cleared, horizon) == needed

    window_end = min(2 * cleared + 1, horizon)
    proof walk_splits(all, window_end, cleared, extra.deadline - 1)
    var span = window_end
    while span > cleared {
      invariant passes_between(all, span + 1, window_end), span <= window_end
      invariant checkpoints
          + walk_length(all, span, cleared)
          + scan_length(all, window_end, horizon)
        == needed

      if checkpoints == effort { return :undecided }
      checkpoints += 1
      visit(span)
      due = due_within(loads, extra, span)
      proof walks_grow(all, span / 2, cleared, extra.deadline - 1)
      if due > span { return :overloaded(span) }

      proof skip_is_safe(all, span)
      span = due - 1
    }

    cleared = window_end
  }

  :fits
}

pub inline fn due_within(loads: [Load], extra: Load, span: Int) -> Int {
  claim if span >= 0 { result == demand(loads + [extra], span) }

  due = loads.sum(load => load.due_within(span))
  prove if span >= 0 { due == demand(loads, span) } by {
    sum_same(loads, load => load.due_within(span), load => demand_of(load, span))
  }

  due + extra.due_within(span)
}

pub fn Load.due_within(self, span: Int) -> Int {
  claim if span >= 0 { result == demand_of(self, span) }

  (span + @period - @deadline) / @period * @cost
}

// The part of a core that the load uses in the long run, rounded down.
pub fn Load.share(self) -> i128 { whole_core * @cost / @period }

// How far an early deadline can put the load's demand ahead of its share, rounded up.
pub fn Load.backlog(self, share: i128) -> i128 { (share + 1) * (@period - @deadline) }

fn exceeds_one_core(loads: [Load]) -> Bool {
  claim if result { not passes(loads) } else { fits_in_product(loads) }

  (work, time) = exact_share(loads)
  proof cycle_stands_for_product(loads, time.value())
  work.compare(time) > 0
}

// Returns the work that's due in a hyperperiod, and its length, however long that is.
fn exact_share(loads: [Load]) -> (Nat, Nat) {
  claim is_cycle(loads, result.1.value()), result.0.value() == demand(loads, result.1.value())

  // The numbers are no larger than they have to be, since every load takes a pass over them.
  claim divides_every_cycle(result.1.value(), loads)

  var work = Nat.zero(), time = Nat.from_u64(1)
  for done, load in loads {
    // `time` is the hyperperiod of the loads so far.
    invariant is_cycle(loads[..done], time.value()), divides_every_cycle(time.value(), loads)
    invariant work.value() == demand(loads[..done], time.value())

    shared = load.period.gcd(divide(time, load.period).1)
    proof next_fraction(loads[..done], load, time.value(), shared)
    proof next_cycle_is_least(loads, done, time.value(), shared)
    factor = Nat.from_u64(u64(load.period / shared))
    jobs = divide(time, shared).0
    work = work.mul(factor).add(jobs.mul(Nat.from_u64(u64(load.cost))))
    time = time.mul(factor)
  }

  (work, time)
}

// Returns the quotient and the remainder.
fn divide(number: Nat, divisor: Ticks) -> (Nat, Int) {
  claim result.0.value() == number.value() / divisor, result.1 == number.value() % divisor

  division = number.div_rem(Nat.from_u64(u64(divisor))) else panic("the divisor isn't 0")
  remainder = division.remainder.to_u64() else panic("it's less than the divisor")
  (take division.quotient, Int(remainder))
}

// Returns the least common multiple of the periods, or none if it's beyond max_horizon.
pub fn hyperperiod(loads: [Load], extra: Load) -> Int? {
  claim if result is some(length) { is_cycle(loads + [extra], length) }
  claim if result is some(length) {
    length == cycle_of(loads, extra) and length <= max_horizon
  } else {
    cycle_of(loads, extra) > max_horizon
  }

  claim every other in 1..=max_horizon {
    if is_cycle(loads + [extra], other) { result is some(length) and length <= other }
  } by {
    cycle_divides_others(loads, extra, other)
  }

  var length: Int = extra.period
  for done, load in loads {
    invariant length == cycle_of(loads[..done], extra), length <= max_horizon

    proof long_cycle_stays(loads, extra, done + 1)
    length = try common_multiple(length, load.period)
  }

  length
}

fn common_multiple(known: Int, period: Ticks) -> Int? {
  require known >= 1
  claim if result is some(length) { length >= 1 and length % period == 0 and length % known == 0 }

  if known % period == 0 { return known }
  factor = period / known.gcd(period)
  if i128(known) * factor > max_horizon { none } else { known * factor }
}
