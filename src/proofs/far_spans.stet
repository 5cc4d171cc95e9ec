// Why the far spans' sweeps may use the teeth and the gains that are chosen for them.
part of crowded

spec fn Prefix.is_of(self, ranked: [Load]) -> Bool {
  @count <= ranked.size
    and @cost == total_cost(ranked[..@count])
    and @other_share >= 0
    and @other_share * (1 << 56) <= demand.total_share(ranked[@count..])
}

spec fn Ranking.is_of(self, all: [Load]) -> Bool {
  is_permutation(@loads, all) and every prefix in @prefixes { prefix.is_of(@loads) }
}

// The loads that are left out have enough of the core to pay for the gain.
spec fn Pace.suits(self, ranked: [Load]) -> Bool {
  @count <= ranked.size
    and @gain >= 0
    and @gain * (whole_core - demand.total_share(ranked[@count..])) <= unit_gain * whole_core
    and @gain <= sweep.most_gain(sweep.slope(ranked[..@count], ranked), @checkpoints)
}

proof fn gain_keeps_up(prefix: Prefix, ranked: [Load], gain: Int, checkpoints: Int) {
  require prefix.is_of(ranked), checkpoints >= 1

  spec fall = sweep.slope(ranked[..prefix.count], ranked)

  require 0 <= gain <= sweep.most_gain(fall, checkpoints - 1)

  claim unit_gain + gain * prefix.other_share / 256 <= sweep.most_gain(fall, checkpoints)

  product_grows(
    gain,
    prefix.other_share * (1 << 56),
    sweep.most_gain(fall, checkpoints - 1),
    whole_core - fall,
  )
}

proof fn ranked_prefix_can_sweep(
  ranked: [Load],
  all: [Load],
  stretch: Stretch,
  pace: Pace,
  stride: Stride,
) {
  require is_permutation(ranked, all), pace.suits(ranked)
  require is_in_range(stretch), stride.gain == pace.gain, stride.checkpoints == pace.checkpoints
  claim sweep.can_sweep(ranked[..pace.count], all, stretch, stride)

  spec few = ranked[..pace.count]
  spec others = ranked[pace.count..]
  prove total_cost(all) == total_cost(few) + total_cost(others)
  prove demand.total_share(all) == demand.total_share(few) + demand.total_share(others)
  prove every span in 0..max_time {
    sawtooth.true_teeth(few, span) <= sawtooth.true_teeth(all, span)
  } by {
    prove every load in others { sawtooth.true_tooth(load, span) >= 0 } by {
      sweep.tooth_is_positive(load, span)
    }
  }

  mul_monotonic(sweep.slope(few, all), whole_core - demand.total_share(others), pace.gain)
}

spec fn is_in_range(stretch: Stretch) -> Bool { 0 <= stretch.floor <= stretch.start < max_time }

spec fn are_safe(stretches: [Stretch], loads: [Load]) -> Bool {
  every stretch in stretches { passes_between(loads, stretch.floor + 1, stretch.start) }
}

// Each stretch begins where the one before it ends.
spec fn tile(stretches: [Stretch], floor: Int, start: Int) -> Bool {
  stretches.size > 0
    and stretches[0].floor == floor
    and stretches[stretches.size - 1].start == start
    and every k in 1..stretches.size { stretches[k].floor == stretches[k - 1].start }
}

proof fn safe_stretches_join(stretches: [Stretch], loads: [Load], floor: Int, start: Int) {
  require tile(stretches, floor, start), are_safe(stretches, loads)
  claim passes_between(loads, floor + 1, start)
  decreases stretches.size

  if stretches.size > 1 {
    safe_stretches_join(
      stretches[..stretches.size - 1],
      loads,
      floor,
      stretches[stretches.size - 2].start,
    )
  }
}

// Counting checkpoints

spec fn walks_over(stretches: [Stretch], loads: [Load]) -> Int {
  stretches.sum(stretch => walk_length(loads, stretch.start, stretch.floor))
}

proof fn walks_join(stretches: [Stretch], loads: [Load], floor: Int, start: Int) {
  require tile(stretches, floor, start), every stretch in stretches { is_in_range(stretch) }

  spec whole = walk_length(loads, start, floor)
  claim floor <= start, whole <= walks_over(stretches, loads) < whole + stretches.size

  decreases stretches.size

  if stretches.size > 1 {
    spec middle = stretches[stretches.size - 2].start
    walks_join(stretches[..stretches.size - 1], loads, floor, middle)
    demand.walk_splits(loads, start, middle, floor)
  }
}

// Besides the budget, there's effort for the spans up to `cleared`, and for each window's start.
spec fn Trial.has_left(self, budget: Int, cleared: Int, effort: Int) -> Bool {
  first = @extra.deadline - 1
  (cleared == first or (cleared > first and budget >= 0))
    and walk_length(@loads(), cleared, first) + max_windows + budget <= effort
}

proof fn cleared_spans_are_paid_for(trial: Trial, budget: Int, cleared: Int, effort: Size) {
  require trial.has_left(budget, cleared, effort), demand.have_horizon(trial.loads())

  spec horizon = demand.horizon_of(trial.core.loads, trial.extra)
  spec needed = demand.effort_needed(trial.core.loads, trial.extra)
  spec rest = walk_length(trial.loads(), horizon, cleared)
  claim if horizon <= cleared or rest <= budget { needed <= effort }
  claim needed >= rest

  demand.scan_is_nearly_a_walk(trial.loads(), trial.extra.deadline - 1, horizon)
  demand.walk_splits(trial.loads(), horizon, cleared, trial.extra.deadline - 1)
}

// Running out of effort

// Up to the span `highest`, the teeth add up to no more than `height`.
spec fn is_above_teeth(height: Int, loads: [Load], highest: Int) -> Bool {
  0 <= highest < max_time
    and (height - total_cost(loads)) * whole_core >= loads.size * sweep.drift(highest)
}

proof fn ranked_prefix_leaves_out(
  ranked: [Load],
  all: [Load],
  prefix: Prefix,
  height: Int,
  highest: Int,
) {
  require is_permutation(ranked, all), prefix.is_of(ranked), is_above_teeth(height, all, highest)
  claim sweep.leaves_out(ranked[..prefix.count], all, height - prefix.cost, highest)

  spec few = ranked[..prefix.count]
  spec others = ranked[prefix.count..]
  prove every span in 0..=highest {
    sawtooth.true_teeth(all, span) - sawtooth.true_teeth(few, span)
      <= total_cost(others) * whole_core + others.size * sweep.drift(span)
  } by {
    sweep.teeth_are_low(others, span)
  }
}

// Up to the horizon, the slack is never more than the teeth can add.
proof fn steps_are_short(loads: [Load], start: Int, floor: Int, height: Int) {
  require demand.spare_of(loads) > 0, floor >= 0, start <= demand.backlog_horizon(loads)
  require start <= floor or is_above_teeth(height, loads, start), height >= 0
  claim start - floor <= walk_length(loads, start, floor) * (height + 1)
  decreases start - floor

  if start > floor {
    steps_are_short(loads, demand.next_checkpoint(loads, start), floor, height)
    sawtooth.slack_is_line_plus_teeth(loads, start)
    sweep.teeth_are_low(loads, start)
  }
}

proof fn long_walk_outlasts(loads: [Load], start: Int, floor: Int, height: Int, effort: Int) {
  require demand.spare_of(loads) > 0, floor >= 0, start <= demand.backlog_horizon(loads)
  require is_above_teeth(height, loads, start), height >= 0, start - floor > effort * (height + 1)
  claim walk_length(loads, start, floor) > effort

  steps_are_short(loads, start, floor, height)
}
