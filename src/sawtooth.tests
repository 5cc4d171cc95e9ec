import random
import ./demand { Core }
import ./samples

test "the bound is never above the true slack, and is usually close" (seed: u64) {
  var rng = random.new(seed), core = Core.new()
  shortest = [100, 1000, 1_000_000, max_cost / 1001][rng.below(4)]
  for _ in 0..70 {
    core.add(samples.unrelated_load(edit rng, shortest, rng.between(1, 14_000)))
  }

  var saw = Saw.new((core.loads.map(load => load.cost).max() else 1).bit_width())
  for position, load in core.loads { saw.set(position, load) }
  line =
    Line.new(Margin { spare: whole_core - core.share - core.loads.size, backlog: core.backlog })
  all_cost = core.loads.sum(load => Int(load.cost))
  var close = 0
  for _ in 0..100 {
    // A phase is likeliest to go wrong next to a deadline.
    near = core.loads[rng.below(core.loads.size)]
    jobs = rng.below(1 << rng.between(1, 62)) / near.period
    span = min(near.deadline + jobs * near.period + rng.between(-1, 1), max_time - 1)
    slack = span - core.loads.sum(load => load.due_within(span))
    bound = saw.height(span) + line.at(span) - phase_loss(all_cost)
    expect bound <= slack
    if slack - bound <= all_cost / 500 + 4 { close += 1 }
  }

  expect close >= 40  // A tooth may be missed just before its deadline.
}
