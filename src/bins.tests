// Tries both sides of each point where Bins hands over from one way of testing to another.
// Where a shortcut should answer, a test sees that it does, or it could pass on plain scans alone.
import random
import ./crowded { prediction }
import ./demand { max_ticks, max_windows }
import ./plain { checkpoints_needed }
import ./samples { horizon_with, load, margin_with, one_core }
import ./sawtooth { block_size, max_blocks, max_cost }
import ./shortcuts { few_loads, long_scan, very_few_loads, very_long_scan }

const ample = 1_000_000

fn is_predicted(core: Core, extra: Load) -> Bool { prediction(core, extra, ample) is not none }

fn Bins.accepts(edit self, extra: Load, effort: Size) -> Bool {
  @examine(0, @sieve.probe(extra), effort) is :fits
}

// Returns the checkpoints that were needed.
fn Bins.expect_plain_verdicts(edit self, extra: Load) -> Int? {
  needed = checkpoints_needed(@cores[0], extra)
  reach = @cores[0].horizon(extra) else max_horizon
  for edge in [
    1,
    needed else 0,
    max_windows,
    (needed else 0) + max_windows,
    long_scan,
    ample_effort,
    ample,
  ] {
    for effort in max(edge - 1, 0)..=edge + 1 {
      expect @accepts(extra, effort) == (needed is some(count) and effort >= count)
      if @is_known_to_run_out(0, extra, reach, effort) { expect not @accepts(extra, effort) }
      expect @is_overloaded(0, extra, effort)
        == (needed is none and @cores[0].verdict_on(extra, effort) is :overloaded(_))
    }
  }

  needed
}

// Fills a core to about 90% with loads whose periods are up to `longest`.
fn mostly_full(edit rng: random.Rng, count: Size, longest: Int) -> Bins {
  var bins = one_core([])
  while bins.cores[0].loads.size < count {
    next = samples.unrelated_load(edit rng, longest / 1001, 900_000 / count)
    if bins.cores[0].verdict_on(next, ample) is :fits { bins.add(0, next) }
  }

  bins
}

// Makes a load that would leave the core with about this share to spare.
fn filler(core: Core, spare: i128, deadline: Int, period: Int) -> Load {
  cost = Int(((whole_core - core.share - spare) * period) >> 64)
  load(cost, max(deadline, cost), period)
}

test "a core's verdicts are the same just before and after it becomes crowded" {
  count = each(few_loads - 1..=few_loads + 2)
  var rng = random.new(u64(count)), scanned = 0, overloaded = 0, used_bounds = false
  for _ in 0..20 {
    var bins = mostly_full(edit rng, count, 1_000_000)
    extra = filler(bins.cores[0], whole_core >> rng.between(4, 11), rng.below(50_000), 50_021)
    match bins.expect_plain_verdicts(extra) {
      some(needed) => scanned += Int(needed > 0)
      none => overloaded += 1
    }

    used_bounds = used_bounds or not bins.crowds.is_empty()
  }

  expect scanned >= 3 and overloaded >= 1
  expect used_bounds == (count > 12)
}

test "they're the same where a very long test brings in the bounds for a core with few loads" {
  set_time_limit(120s)
  count = each(very_few_loads, very_few_loads + 1, few_loads)
  var rng = random.new(u64(count)), used_bounds = false
  for bits in 12..=20 {
    var bins = mostly_full(edit rng, count, 1_000_000_000)
    extra = filler(bins.cores[0], whole_core >> bits, 999_999_937, 999_999_937)
    for effort in [very_long_scan - 1, very_long_scan, 10 * very_long_scan] {
      verdict = bins.cores[0].verdict_on(extra, effort)
      expect bins.accepts(extra, effort) == (verdict is :fits)
      expect bins.is_overloaded(0, extra, effort) == (verdict is :overloaded(_))
    }

    used_bounds = used_bounds or not bins.crowds.is_empty()
  }

  expect used_bounds == (count > 4)
}

test "they're the same where a crowded core needs another block or group of teeth" {
  count = each(15, 16, 31, 32, 33, 63, 64)
  var rng = random.new(u64(count)), bins = mostly_full(edit rng, count, 1_000_000)
  extra = filler(bins.cores[0], whole_core >> 13, 999_983, 999_983)
  expect bins.expect_plain_verdicts(extra) is some(needed) and needed > 200
  expect is_predicted(bins.cores[0], extra)
}

test "they're the same for a period as long as any, on the core or not" {
  unit = 1 << 47
  period = each(unit - 1, unit, unit + 1, max_ticks)
  var rng = random.new(each(1, 2)), bins = mostly_full(edit rng, 13, unit / 1000)
  long = load(unit / 100_000, unit / 1000, period)
  is_on_core = each(false, true)
  if is_on_core {
    expect bins.cores[0].verdict_on(long, ample) == :fits
    bins.add(0, long)
  }

  extra = if is_on_core {
    filler(bins.cores[0], whole_core / 400, 1 << 30, 1 << 30)
  } else {
    load(1000, 1 << 20, period)
  }

  expect horizon_with(bins.cores[0], extra) < unit
  expect bins.expect_plain_verdicts(extra) is some(needed) and needed > 0
  expect is_predicted(bins.cores[0], extra)
  expect bins.expect_plain_verdicts(load(unit / 500, unit / 500, period)) is none
}

test "they're the same for a total cost on either side of 2^47" {
  var rng = random.new(each(1, 2)), bins = mostly_full(edit rng, 20, max_cost)
  total = max_cost + each(-1, 0)
  cost = total - bins.cores[0].loads.sum(one => Int(one.cost))
  period = Int(whole_core * cost / (whole_core - bins.cores[0].share - whole_core / 20_000))
  extra = load(cost, period, period)
  expect bins.expect_plain_verdicts(extra) is some(needed) and needed > 0
  expect is_predicted(bins.cores[0], extra) == (total < 1 << 47)
}

test "they're the same for a horizon on either side of 2^32, of 2^47 and of 2^48" {
  edge = each(1 << 32, 1 << 47, 1 << 48)
  var rng = random.new(each(1, 2, 3)), bins = mostly_full(edit rng, 20, edge / 1000)
  period = edge / 100
  last = filler(bins.cores[0], bins.cores[0].backlog / edge * 101 / 100, period, period)

  // Each tick that's taken from the deadline moves the horizon further out.
  crossing = (period - last.cost).partition_point(early => {
    horizon_with(bins.cores[0], load(last.cost, period - early, period)) < edge
  })

  for early in crossing - 1..=crossing {
    extra = load(last.cost, period - early, period)
    horizon = horizon_with(bins.cores[0], extra)
    expect (horizon < edge) == (early < crossing)
    expect bins.expect_plain_verdicts(extra) is some(needed) and needed > 200
    expect is_predicted(bins.cores[0], extra)
  }
}

test "a crowded core's long test needs no plain scan, in any unit of time" (seed: u64) {
  var rng = random.new(seed)
  longest = (1 << rng.between(24, 47)) + rng.below(1 << 20)
  var bins = mostly_full(edit rng, rng.between(30, 60), longest)
  extra = filler(bins.cores[0], whole_core >> rng.between(12, 15), longest / 7, longest / 7)
  needed = checkpoints_needed(bins.cores[0], extra) else return
  expect is_predicted(bins.cores[0], extra)
  if needed > 2 * long_scan {
    expect bins.is_known_to_run_out(0, extra, max_horizon, needed / 2)
  }

  for effort in [needed / 4, needed - 1, needed, 2 * needed] {
    expect bins.accepts(extra, effort) == (effort >= needed)
  }
}

test "they're the same on either side of 65,536 loads" {
  set_time_limit(120s)
  count = max_blocks * block_size + each(-1, 0)
  var rng = random.new(1)
  loads = List.filled_by(count, _ => {
    period = rng.between(100_000_000, 200_000_000)
    load(period / 70_000, period - period / 8, period)
  })

  var bins = one_core(loads)
  extra = filler(bins.cores[0], whole_core / 600, 1_000_003, 1_000_003)

  // It's far enough out for a sweep, which ranks the loads by keys that have 16 bits for each.
  expect horizon_with(bins.cores[0], extra) > 64 * (loads + [extra]).sum(one => Int(one.cost))
  expect is_predicted(bins.cores[0], extra) == (count < 65_536)
  needed = checkpoints_needed(bins.cores[0], extra) else panic("it fits")
  for effort in [needed - 1, needed, ample] {
    expect bins.accepts(extra, effort) == (effort >= needed)
  }

  expect not bins.accepts(load(90_000_000, 90_000_000, 1 << 32), ample)
}

test "a short hyperperiod saves as many checkpoints with ample spare as with less" {
  var bins = one_core([load(640, 1279, 1280)])
  cost = each(629, 630, 631)
  extra = load(cost, 640, 1280)
  expect (margin_with(bins.cores[0], extra).spare > ample_spare) == (cost < 630)
  expect bins.expect_plain_verdicts(extra) is some(needed) and needed > 0
}

test "they're the same with nothing to spare, and with a horizon beyond the longest" {
  half = max_ticks / 2
  var bins = one_core([load(half, max_ticks - 9, max_ticks)])
  idle = each(0, 1, 2, 9, 10, 11)
  extra = load(half - idle, max_ticks, max_ticks)
  expect margin_with(bins.cores[0], extra).has_horizon() == (idle >= 2)
  expect bins.expect_plain_verdicts(extra) is not none
}

test "a load with no horizon is passed over at once, whatever the effort" {
  var bins = one_core([load(500_000_003, 1_000_000_005, 1_000_000_006)])
  extra = load(5_000_000_011, 10_000_000_022, 10_000_000_022)
  expect bins.cores[0].verdict_on(extra, 1000) == :undecided
  expect not bins.accepts(extra, 1 << 50)
}

test "a core that would plainly be more than full is overloaded, with a horizon or without" {
  period = each(1_000_000, max_ticks - 1)
  var bins = one_core([load(max_ticks / 10 * 6, max_ticks - 9, max_ticks)])
  extra = load(period / 2, period, period)
  expect (bins.cores[0].horizon(extra) is none) == (period > 1_000_000)
  expect bins.examine(0, bins.sieve.probe(extra), each(0, ample)) == :overloaded(none)
}

test "the span of a core's last far overload stops another load without a scan" {
  var bins = one_core([load(500_000, 996_000, 1_000_000)])
  expect not bins.accepts(load(500_499, 1_001_000, 1_001_000), ample)
  span = bins.notebook.last_overload(0) else panic("it's overloaded")
  expect bins.examine(0, bins.sieve.probe(load(500_499, 1_000_999, 1_001_000)), 0)
    == :overloaded(span)
  expect bins.accepts(load(500_000, 1_001_000, 1_001_000), ample)
}
