// The demand test for one core that runs the job with the earliest deadline first. The core meets
// every deadline if, in every span of time, the work that's due fits in the span. The worst span is
// one at whose start every load releases a job.
import big { Nat }

// These two keep every sum in the test within 64 bits.
pub const max_ticks = 1_000_000_000_000_000_000
const max_horizon = 4 * max_ticks

// A share of a core is a fixed-point number, and this is all of it.
const whole_core: i128 = 0x1_0000_0000_0000_0000

pub type Ticks = Int where 1 <= it <= max_ticks

// A job that needs `cost` ticks is released once in every `period`, and is due `deadline` later.
pub data Load { cost: Ticks, deadline: Ticks, period: Ticks } where cost <= deadline <= period

// A test is undecided if it runs out of checkpoints, or would have to look beyond max_horizon.
pub type Verdict = fits | overloaded | undecided

// The totals let most tests finish without reading the loads.
pub type Core {
  pub readonly loads: List<Load>,
  share: i128,
  backlog: i128,
  hyperperiod: Int?,  // This is none once it has passed max_horizon.
}

pub fn Core.new() -> Core { Core { loads: [], share: 0, backlog: 0, hyperperiod: 1 } }

// The load has to be one that fits.
pub fn Core.add(edit self, load: Load) {
  @loads.push(load)
  @share += load.share()
  @backlog += load.backlog()
  @hyperperiod = common_multiple(@hyperperiod, load.period)
}

// Tests whether the core could take one more load, and looks at no more than `effort` checkpoints.
pub fn Core.verdict_on(self, extra: Load, effort: Size) -> Verdict {
  least_share = @share + extra.share()
  if least_share > whole_core { return :overloaded }

  // Rounding took less than 1 from each share. Only if that could matter are they added exactly.
  spare = whole_core - (least_share + @loads.size + 1)
  if spare <= 0 and exceeds_one_core(@loads + [extra]) { return :overloaded }

  backlog = @backlog + extra.backlog()
  if backlog == 0 { return :fits }

  // Demand can't overtake time once the spare share has absorbed the backlog. And it repeats after
  // a hyperperiod, so a first miss can't come later than that either.
  var horizon = common_multiple(@hyperperiod, extra.period)
  if spare > 0 and backlog / spare <= (horizon else max_horizon) { horizon = Int(backlog / spare) }

  verdict = scan(@loads, extra, horizon else max_horizon, effort)
  if verdict is :fits and horizon is none { :undecided } else { verdict }
}

// Looks for a span of up to `horizon` ticks in which more work is due than fits.
//
// If `due` ticks of work fit in some span, then every shorter span down to `due` is safe too, so
// the search jumps over them all. That's Zhang and Burns's QPA. Here it runs in windows that double
// in size, since most overloads come early and the horizon can be far away.
fn scan(loads: [Load], extra: Load, horizon: Int, effort: Size) -> Verdict {
  // Before the extra load's first deadline, the core is as it was.
  var cleared = extra.deadline - 1, checkpoints = 0
  while cleared < horizon {
    window_end = min(2 * cleared + 1, horizon)
    var span = window_end
    while span > cleared {
      if checkpoints == effort { return :undecided }
      checkpoints += 1
      due = loads.sum(load => load.due_within(span)) + extra.due_within(span)
      if due > span { return :overloaded }
      span = due - 1
    }

    cleared = window_end
  }

  :fits
}

// The work of the jobs that are both released and due within the span.
fn Load.due_within(self, span: Int) -> Int { (span + @period - @deadline) / @period * @cost }

// The part of a core that the load uses in the long run, rounded down.
fn Load.share(self) -> i128 { whole_core * @cost / @period }

// How far an early deadline can put the load's demand ahead of its share, rounded up.
fn Load.backlog(self) -> i128 { (@share() + 1) * (@period - @deadline) }

fn exceeds_one_core(loads: [Load]) -> Bool {
  var work = Nat.zero(), time = Nat.from_u64(1)
  for load in loads {
    period = Nat.from_u64(u64(load.period))
    work = work.mul(period).add(time.mul(Nat.from_u64(u64(load.cost))))
    time = time.mul(period)
  }

  work.compare(time) > 0
}

// Returns the least common multiple, or none if it's beyond max_horizon.
fn common_multiple(hyperperiod: Int?, period: Ticks) -> Int? {
  known = try hyperperiod
  factor = period / known.gcd(period)
  if i128(known) * factor > max_horizon { none } else { known * factor }
}
