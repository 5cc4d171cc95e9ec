// Why the far spans' sweeps may use the teeth and the gains that are chosen for them.
part of crowded

spec fn Prefix.is_of(self, ranked: [Load]) -> Bool {
  @count <= ranked.size
    and @other_share >= 0
    and @other_share * (1 << 56) <= demand.total_share(ranked[@count..])
}

spec fn Ranking.is_of(self, all: [Load]) -> Bool {
  is_permutation(@loads, all) and every prefix in @prefixes { prefix.is_of(@loads) }
}

// The loads that are left out have enough of the core to pay for the gain.
spec fn Pace.suits(self, ranked: [Load]) -> Bool {
  @count <= ranked.size
    and @gain >= 0
    and @gain * (whole_core - demand.total_share(ranked[@count..])) <= unit_gain * whole_core
}

proof fn ranked_prefix_can_sweep(ranked: [Load], all: [Load], stretch: Stretch, pace: Pace) {
  require is_permutation(ranked, all), have_short_periods(all), pace.suits(ranked)
  require is_in_range(stretch)
  claim sweep.can_sweep(ranked[..pace.count], all, stretch, pace.gain)

  spec few = ranked[..pace.count]
  spec others = ranked[pace.count..]
  prove ranked == few + others
  permutation_all(ranked, all, load => load.period < max_time)
  prove total_cost(all) == total_cost(few) + total_cost(others)
  prove demand.total_share(all) == demand.total_share(few) + demand.total_share(others)
  prove every span in 0..max_time {
    sawtooth.true_teeth(few, span) <= sawtooth.true_teeth(all, span)
  } by {
    permutation_sum(ranked, all, load => sawtooth.true_tooth(load, span))
    prove every load in others { sawtooth.true_tooth(load, span) >= 0 } by {
      sweep.tooth_is_positive(load, span)
    }

    prove sawtooth.true_teeth(others, span) >= 0
  }

  mul_monotonic(sweep.slope(few, all), whole_core - demand.total_share(others), pace.gain)
}

spec fn is_in_range(stretch: Stretch) -> Bool { 0 <= stretch.floor <= stretch.start < max_time }

spec fn are_safe(stretches: [Stretch], loads: [Load]) -> Bool {
  every stretch in stretches { passes_between(loads, stretch.floor + 1, stretch.start) }
}

// Each stretch begins where the one before it ends.
spec fn tile(stretches: [Stretch], floor: Int, start: Int) -> Bool {
  stretches.size > 0
    and stretches[0].floor == floor
    and stretches[stretches.size - 1].start == start
    and every k in 1..stretches.size { stretches[k].floor == stretches[k - 1].start }
}

proof fn safe_stretches_join(stretches: [Stretch], loads: [Load], floor: Int, start: Int) {
  require tile(stretches, floor, start), are_safe(stretches, loads)
  claim passes_between(loads, floor + 1, start)
  decreases stretches.size

  if stretches.size > 1 {
    safe_stretches_join(
      stretches[..stretches.size - 1],
      loads,
      floor,
      stretches[stretches.size - 2].start,
    )
  }
}
