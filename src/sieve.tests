import random
import ./samples { load }

test "it never rules out a core that could take the load" (seed: u64) {
  var rng = random.new(seed)
  shortest = [2, 1000, 999_999_937, demand.max_ticks / 1000][rng.below(4)]
  var core = Core.new(), sieve = Sieve.new(1, 1000 * shortest)
  for _ in 0..60 {
    var extra = samples.unrelated_load(edit rng, shortest, rng.between(1000, 400_000))
    if rng.chance(0.2) { extra = load(extra.cost, extra.cost, extra.period) }
    if core.verdict_on(extra, 10_000) is :fits {
      expect sieve.next(sieve.probe(extra), 0) == 0
      core.add(extra)
      sieve.note_load(0, core, extra)
    }

    sieve.note_pinch(0, Pinch.within(core, extra.deadline))
  }
}

test "a pinch stops a load that's one tick too large" {
  var core = Core.new(), sieve = Sieve.new(1, 100)
  core.add(load(6, 10, 100))
  sieve.note_pinch(0, Pinch.within(core, 50))
  for (cost, deadline) in [(4, 9), (6, 12), (4, 5)] {
    expect sieve.next(sieve.probe(load(cost, deadline, 100)), 0) == 0
    expect sieve.next(sieve.probe(load(cost + 1, deadline, 100)), 0) is none
  }
}

test "it finds the nearest core with room, among many" {
  var full = Core.new(), sieve = Sieve.new(4200, 10)
  full.add(load(9, 10, 10))
  roomy = [0, 63, 64, 4095, 4096, 4100, 4198]
  for index in 0..4200 {
    if not roomy.has(index) { sieve.note_load(index, full, full.loads[0]) }
  }

  probe = sieve.probe(load(2, 10, 10))
  for at in 0..=4200 {
    expect (sieve.next(probe, at) else -1) == (roomy.first_where(index => index >= at) else -1)
    expect (sieve.previous(probe, at) else -1) == (roomy.last_where(index => index < at) else -1)
  }
}
