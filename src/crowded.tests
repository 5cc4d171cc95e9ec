import random
import ./demand { whole_core }
import ./plain

// Makes a crowded core, and a load that would leave it with only so many millionths to spare.
fn all_but_full(edit rng: random.Rng, millionths: Int) -> (Core, Load) {
  var core = Core.new()
  while core.share < whole_core * 97 / 100 {
    load = plain.unrelated_load(edit rng, 1000, rng.between(4000, 20_000))
    if core.verdict_on(load, 10_000) is :fits { core.add(load) }
  }

  cost = Int(((whole_core - core.share) * 1_000_000) >> 64) - millionths
  (core, plain.load(cost, rng.between(cost, 1_000_000), 1_000_000))
}

test "a prediction agrees with the scan, on either side of the effort that it needs" {
  var rng = random.new(each(1, 2, 3)), safe = 0
  for millionths in [5000, 2000, 500, 200, 50, 10] {
    (core, extra) = all_but_full(edit rng, millionths)
    spare = whole_core - (core.share + extra.share() + core.loads.size + 1)
    backlog = core.backlog + extra.backlog(extra.share())
    horizon = Int(backlog / spare)

    var needed = 0, crowd = Crowd.new()
    passes = demand.scan(core.loads, extra, horizon, 1_000_000, _ => { needed += 1 }) is :safe
    for effort in [needed / 4, needed * 9 / 10, needed - 1, needed, needed * 11 / 10, 9 * needed] {
      finding = crowd.predict(core, extra, Line.new(spare, backlog), horizon, effort) else continue
      expect (finding is :safe) == (passes and effort >= needed)
      if finding is :safe { safe += 1 }
    }
  }

  expect safe >= 6  // Otherwise it would pass by never predicting.
}
