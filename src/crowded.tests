import random
import ./samples { horizon_with, margin_with }

fn line_with(core: Core, extra: Load) -> Line { Line.new(margin_with(core, extra)) }

fn Crowd.predict_for(edit self, core: Core, extra: Load, effort: Size) -> Verdict? {
  @predict(core, extra, line_with(core, extra), horizon_with(core, extra), effort)
}

// What a new crowd predicts.
pub fn prediction(core: Core, extra: Load, effort: Size) -> Verdict? {
  var crowd = Crowd.new()
  crowd.predict_for(core, extra, effort)
}

// Makes a crowded core, and a load that would leave it with only so many millionths to spare.
fn all_but_full(edit rng: random.Rng, millionths: Int) -> (Core, Load) {
  var core = Core.new()
  while core.share < whole_core * 97 / 100 {
    load = samples.unrelated_load(edit rng, 1000, rng.between(4000, 20_000))
    if core.verdict_on(load, 10_000) is :fits { core.add(load) }
  }

  cost = Int(((whole_core - core.share) * 1_000_000) >> 64) - millionths
  (core, samples.load(cost, rng.between(cost, 1_000_000), 1_000_000))
}

test "a prediction agrees with the scan, on either side of the effort that it needs" {
  set_time_limit(120s)
  var rng = random.new(each(1, 2, 3)), safe = 0, not_safe = 0
  for millionths in [5000, 2000, 500, 200, 50, 10] {
    (core, extra) = all_but_full(edit rng, millionths)
    horizon = horizon_with(core, extra)
    var needed = 0, crowd = Crowd.new()
    passes = demand.scan(core.loads, extra, horizon, 1_000_000, _ => { needed += 1 }) is :fits
    for effort in [needed / 4, needed * 9 / 10, needed - 1, needed, needed * 11 / 10, 9 * needed] {
      verdict = crowd.predict_for(core, extra, effort) else continue
      expect (verdict is :fits) == (passes and effort >= needed)
      if verdict is :fits { safe += 1 } else { not_safe += 1 }
    }
  }

  expect safe >= 6 and not_safe >= 3  // Otherwise it would pass by never predicting.
}

test "the sweeps' counts hold the scan's between them, at any pace and scale" {
  set_time_limit(120s)
  (seed, scale) = each((1, 1), (2, 1009), (3, 400_009), (4, 100_000_007))
  var rng = random.new(u64(seed)), crowd = Crowd.new(), core = Core.new()
  (small, last) = all_but_full(edit rng, 100)
  loads = (small.loads + [last]).map(
    load => samples.load(load.cost * scale, load.deadline * scale, load.period * scale)
  )
  for load in loads[..loads.size - 1] { core.add(load) }
  extra = loads[loads.size - 1]

  line = line_with(core, extra)
  expect crowd.catch_up(core, extra)
  trial = Trial { core, extra, saw: crowd.saw, line, cost: crowd.cost + extra.cost }
  stretch = Stretch { start: 1600 * trial.cost, floor: 100 * trial.cost }
  var span = stretch.start, needed = 0, is_safe = true
  while span > stretch.floor {
    due = loads.sum(load => load.due_within(span))
    is_safe = is_safe and due <= span
    span = min(due, span) - 1
    needed += 1
  }

  ranking = trial.ranking()
  for allowed in [needed, needed * 3 / 2, 2 * needed, 20 * needed] {
    pace = trial.pace(stretch, ranking, allowed)
    tally = trial.tally_stretch(stretch, ranking.loads, pace, 100 * needed)
    expect if is_safe { tally is :safe(count) and count >= needed } else { tally is :overloaded(_) }
  }

  if not is_safe { return }
  expect trial.outlasts([stretch], ranking, needed * 3 / 4, needed / 2)
  expect not trial.outlasts([stretch], ranking, 2 * needed, needed)
}

// Makes a crowded core, and a load that only overloads it after hundreds of periods.
fn overloaded_late() -> (Core, Load) {
  var core = Core.new()
  for _ in 0..20 { core.add(samples.load(25_000, 998_000, 1_000_000)) }
  (core, samples.load(500_999, 1_001_000, 1_002_000))
}

test "a sweep finds an overload that only comes after hundreds of periods" {
  (core, extra) = overloaded_late()
  expect prediction(core, extra, 1_000_000) is some(:overloaded(some(span))) and span > 100_000_000
}

test "it finds that overload at once, even with the effort for a horizon that's far beyond it" {
  var core = Core.new()
  for _ in 0..19 { core.add(samples.load(25_000, 998_000, 1_000_000)) }
  core.add(samples.load(24_999, 998_000, 1_000_000))
  core.add(samples.load(999_999, 1_000_000_000_000, 1_000_000_000_000))
  extra = samples.load(501_000, 1_001_000, 1_002_000)
  expect horizon_with(core, extra) > 1_000_000_000_000_000
  found = prediction(core, extra, 1 << 50)
  expect found is some(:overloaded(some(span))) and 200_000_000 < span < 10_000_000_000
}

test "an overload is only ruled out where the scan would run out of effort before it" {
  (core, extra) = overloaded_late()
  (line, horizon) = (line_with(core, extra), horizon_with(core, extra))
  var crowd = Crowd.new(), ruled_out = 0
  for effort in 0..1500 by 10 {
    if crowd.rules_out_overload(core, extra, line, horizon, effort) {
      expect core.verdict_on(extra, effort) == :undecided
      ruled_out += 1
    }
  }

  expect ruled_out >= 10 and core.verdict_on(extra, 1490) is :overloaded(_)
}
