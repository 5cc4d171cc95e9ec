import random
import ./plain
import ./samples { load }

// Tests the last load on a core that has all the others.
fn verdict(loads: [Load], effort: Size = 1000) -> Verdict {
  var core = Core.new()
  for earlier in loads[..loads.size - 1] {
    expect core.verdict_on(earlier, 1000) == :fits
    core.add(earlier)
  }

  core.verdict_on(loads[loads.size - 1], effort)
}

test "it agrees with a test that skips nothing, at any scale" (seed: u64) {
  var rng = random.new(seed), core = Core.new(), accepted = List<Load>()
  scale = each(1, 1_000_003, max_ticks / 40)
  for _ in 0..20 {
    // Small costs let a core fill up with many loads.
    small = samples.small_load((u8(rng.below(256)), u8(rng.below(256)), u8(rng.below(5))))
    scaled = load(small.cost * scale, small.deadline * scale, small.period * scale)
    fits = plain.passes(accepted + [small])
    found = core.verdict_on(scaled, 1000)
    expect if fits { found is :fits } else { found is :overloaded(_) }
    if fits {
      core.add(scaled)
      accepted.push(small)
    }
  }
}

test "early deadlines can overload a core that's mostly idle" {
  expect verdict([load(2, 2, 100), load(2, 4, 100)]) == :fits
  expect verdict([load(2, 2, 100), load(2, 3, 100)]) is :overloaded(_)
}

test "an overload is found even if it comes after many periods" {
  expect verdict([load(5, 9, 10), load(6, 12, 12)]) == :fits
  expect verdict([load(500, 998, 1000), load(501, 1001, 1002)], 10_000) is :overloaded(_)
}

test "a core can be exactly full, even if its hyperperiod is beyond 64 bits" {
  thirds = [1_000_000_007, 1_000_000_009, 998_244_353].map(n => load(n, 3 * n, 3 * n))
  expect verdict(thirds, 0) == :fits
  expect verdict(thirds + [load(1, max_ticks, max_ticks)], 0) is :overloaded(_)
}

test "a great many loads with one period can fill a core exactly" {
  count = 250_000
  part = load(max_ticks / count, max_ticks, max_ticks)
  var core = Core.new()
  for _ in 1..count { core.add(part) }
  expect core.verdict_on(part, 0) == :fits
  expect core.verdict_on(load(part.cost + 1, max_ticks, max_ticks), 0) is :overloaded(_)
}

test "an excess that's too small for the fixed-point shares is still an overload" {
  n = max_ticks
  expect verdict([load(n - 1, n, n), load(1, n - 1, n - 1)], 0) is :overloaded(_)
  expect verdict([load(n - 2, n - 1, n - 1), load(1, n, n)], 0) == :fits
}

test "a few checkpoints cover a million deadlines" {
  expect verdict([load(1, 10, 10), load(9_000_000, 10_000_000, 20_000_000)], 10) == :fits
}

test "a test that runs out of checkpoints or of time says so" {
  expect verdict([load(5, 9, 10), load(6, 12, 12)], 2) == :undecided

  half = max_ticks / 2
  expect verdict([
    load(half, max_ticks - 1, max_ticks),
    load(half - 1, max_ticks - 2, max_ticks - 2),
  ]) == :undecided
}
