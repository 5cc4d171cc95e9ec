// On a core that's all but full, a scan can take a million checkpoints. Far out, the teeth are out
// of step, and the largest few are nearly always enough to keep the slack above 0.
//
// Averages only choose how many teeth to look at. The answer rests on the walks alone.
part of crowded

// The spans are cut into stretches of about this many checkpoints, which threads share.
const stretch_checkpoints = 16_000
const max_stretches = 16

// A sweep is about this many times as quick as a scan of the same spans.
const sweep_speed = 128

// A budget for walks whose checkpoints don't matter.
const no_limit = 1 << 62

// The total cost of the first `count` loads, and the share that the others have, in 256ths.
data Prefix { count: Size, cost: Int, other_share: Int }

// A trial's loads in order of cost, largest first, with a prefix for each group of them.
data Ranking { loads: List<Load>, prefixes: List<Prefix> }

// A sweep with `count` teeth, each of whose steps stands for `checkpoints` of the scan's.
data Pace { count: Size, gain: Int, checkpoints: Int }

// The spans up to `cleared` are safe, and have left `budget` of the effort.
fn Trial.predict_far(self, cleared: Int, horizon: Int, budget: Int, effort: Size) -> Verdict? {
  proved require @has_left(budget, cleared, effort)
  proved require demand.have_horizon(@loads()), cleared < horizon
  proved require horizon == demand.horizon_of(@core.loads, @extra)
  claim if result is some(:fits) { passes_between(@loads(), cleared + 1, horizon) }
  claim if result is some(:fits) { demand.effort_needed(@core.loads, @extra) <= effort }
  claim if result is some(:undecided) { demand.effort_needed(@core.loads, @extra) > effort }
  claim if result is some(:overloaded(span)) { names_overload(@loads(), span) }

  proof cleared_spans_are_paid_for(self, budget, cleared, effort)
  length = horizon - cleared
  height = @teeth_height(horizon)
  prove length / (height + 1) <= walk_length(@loads(), horizon, cleared) by {
    steps_are_short(@loads(), horizon, cleared, height)
  }

  if length / (height + 1) > effort { return Verdict.undecided }

  // A scan would stop at a near overload long before the longest sweeps had ended.
  ranking = @ranking()
  count = @stretch_count(length)
  if count == max_stretches
      and @search(cleared, length / sweep_speed, ranking) is :overloaded(span) {
    return Verdict.overloaded(span)
  }

  stretches = cut(cleared, length, count)
  proof walks_join(stretches, @loads(), cleared, horizon)
  expected = stretches.sum(stretch => @expected_steps(stretch, @cost / 2))
  for thrifty in [true, false] {
    // The second try looks at every tooth.
    aim = if thrifty { expected + (budget - expected) / 4 * 3 } else { expected }
    if (expected > effort or not thrifty) and @outlasts(stretches, ranking, aim, effort) {
      return Verdict.undecided
    }

    if expected > effort and thrifty { continue }
    match @tally_stretches(stretches, ranking, expected, aim, budget) {
      :safe(_) => {
        proof safe_stretches_join(stretches, @loads(), cleared, horizon)
        return Verdict.fits
      }
      :overloaded(span) => return Verdict.overloaded(span)
      :too_long => {}
    }
  }

  none
}

// Looks for an overload in the spans after `cleared`, up to `end`, without counting checkpoints. It
// goes in windows that grow, so that it never takes much longer than a scan to find one.
fn Trial.search(self, cleared: Int, end: Int, ranking: Ranking) -> Verdict {
  proved require cleared >= 0, end < max_time, ranking.is_of(@loads())
  claim if result is :fits { passes_between(@loads(), cleared + 1, end) }
  claim if result is :overloaded(span) { names_overload(@loads(), span) }

  var floor = cleared
  while floor < end {
    // The windows so far leave no gap.
    invariant floor >= cleared, passes_between(@loads(), cleared + 1, floor)

    start = if floor < end / sweep_speed { (floor + 1) * sweep_speed } else { end }
    stretches = cut(floor, start - floor, @stretch_count(start - floor))
    match @tally_stretches(stretches, ranking, expected: 1, aim: no_limit, budget: no_limit) {
      :safe(_) => {}
      :overloaded(span) => return :overloaded(span)
      :too_long => return :undecided
    }

    proof safe_stretches_join(stretches, @loads(), floor, start)
    floor = start
  }

  :fits
}

fn Trial.stretch_count(self, length: Int) -> Int {
  min(2 * length / @cost / stretch_checkpoints + 1, max_stretches)
}

// The most that the teeth add up to, in any span up to this one. That's a little more than their
// cost, since the shares are rounded up.
fn Trial.teeth_height(self, highest: Int) -> Int {
  proved require 0 <= highest < max_time
  claim result >= 0, is_above_teeth(result, @loads(), highest)

  @cost + Int((i128(@core.loads.size + 1) * (highest + demand.max_ticks)) >> 64) + 1
}

// Cuts the `length` spans that follow `cleared` into stretches.
fn cut(cleared: Int, length: Int, count: Int) -> List<Stretch> {
  proved require cleared >= 0, length > 0, cleared + length < max_time, count >= 1
  claim tile(result, cleared, cleared + length), every stretch in result { is_in_range(stretch) }

  List.filled_by(count, k => Stretch {
    start: cleared + Int(i128(length) * (k + 1) / count),
    floor: cleared + Int(i128(length) * k / count),
  })
}

fn Trial.ranking(self) -> Ranking {
  claim result.is_of(@loads())

  loads = costliest_first(@core.loads + [@extra])
  var prefixes = List<Prefix>(), cost = 0, other_share = @core.share + @extra.share()
  for done, load in loads {
    invariant cost == total_cost(loads[..done]), other_share == demand.total_share(loads[done..])
    invariant every prefix in prefixes { prefix.is_of(loads) }

    count = done + 1
    cost += load.cost
    other_share -= load.share()
    if count % sweep.group_size == 0 or count == loads.size {
      prefixes.push(Prefix { count, cost, other_share: Int(other_share >> 56) })
    }
  }

  Ranking { loads, prefixes }
}

// A key has a load's position in its low 16 bits.
fn costliest_first(loads: [Load]) -> List<Load> {
  proved require loads.size <= 1 << 16
  claim is_permutation(result, loads)

  var keys = List.filled_by(loads.size, position => (-loads[position].cost << 16) | position)
  spec unsorted = keys
  numbers.sort_ints(edit keys)
  ranked = keys.map(key => loads[key & 0xffff])
  proof if loads.first() is some(first) {
    permutation_map(keys, unsorted, key => loads.get(key & 0xffff) else first)
    prove unsorted.map(key => loads.get(key & 0xffff) else first) == loads
    prove keys.map(key => loads.get(key & 0xffff) else first) == ranked
  }

  ranked
}

// Guesses how many steps a walk takes if its teeth add up to this much on average.
fn Trial.expected_steps(self, stretch: Stretch, teeth: Int) -> Int {
  slack = teeth + @line.at((stretch.start + stretch.floor) / 2)
  (stretch.start - stretch.floor) / max(slack + 1, 1) + 1
}

// Chooses the quickest pace that's expected to count no more than `allowed` checkpoints.
//
// As the span shortens, the loads that are left out take their share of the work with them. So each
// of the scan's steps is at least that share of the one before, and several can be taken as one.
fn Trial.pace(self, stretch: Stretch, ranking: Ranking, allowed: i128) -> Pace {
  proved require ranking.is_of(@loads())
  claim result.suits(ranking.loads)

  var best = Pace { count: @core.loads.size + 1, gain: unit_gain, checkpoints: 1 }
  var least_work = i128.max_value()
  for prefix in ranking.prefixes {
    invariant best.suits(ranking.loads)

    // With less to spare than this, the bound would often be negative.
    if prefix.cost * 3 / 8 + @line.at(stretch.floor) < 0 { continue }

    plain_steps = @expected_steps(stretch, prefix.cost / 2)
    var gain = 0
    for checkpoints in 1..=16 {
      proof gain_keeps_up(prefix, ranking.loads, gain, checkpoints)
      gain = next_gain(gain, prefix.other_share)
      proof mul_monotonic(
        prefix.other_share * (1 << 56),
        demand.total_share(ranking.loads[prefix.count..]),
        gain,
      )
      steps = i128(plain_steps) * unit_gain / gain
      if steps * checkpoints > allowed { break }
      work = steps * (prefix.count + sweep.group_size)
      if work < least_work {
        (best, least_work) = (Pace { count: prefix.count, gain, checkpoints }, work)
      }
    }
  }

  best
}

// The gain for one more checkpoint. It never passes the sum of the whole geometric series.
inline fn next_gain(gain: Int, other_share: Int) -> Int {
  proved require gain >= 0, other_share >= 0, gain * (256 - other_share) <= 256 * unit_gain
  claim result >= 0, result * (256 - other_share) <= 256 * unit_gain

  unit_gain + gain * other_share / 256
}

// `aim` is the count to choose paces for. Each stretch gets its part of that.
fn Trial.tally_stretches(
  self,
  stretches: [Stretch],
  ranking: Ranking,
  expected: Int,
  aim: Int,
  budget: Int,
) -> Tally {
  proved require ranking.is_of(@loads()), every stretch in stretches { is_in_range(stretch) }
  claim if result is :safe(_) {
    are_safe(stretches, @loads()) and walks_over(stretches, @loads()) <= budget
  }

  claim if result is :overloaded(span) { overloads(@loads(), span) }

  tallies = parallel.map(stretches, stretch => {
    allowed = i128(@expected_steps(stretch, @cost / 2)) * aim / expected
    @tally_stretch(stretch, ranking.loads, @pace(stretch, ranking, allowed), budget)
  })

  prove every k, stretch in stretches { tallies[k].is_true(@loads(), stretch.start, stretch.floor) }

  var total = 0
  for done, tally in tallies {
    invariant are_safe(stretches[..done], @loads()),
      walks_over(stretches[..done], @loads()) <= total

    :safe(checkpoints) = tally else return tally
    total += checkpoints
  }

  if total <= budget { :safe(total) } else { :too_long }
}

fn Trial.tally_stretch(self, stretch: Stretch, ranked: [Load], pace: Pace, budget: Int) -> Tally {
  proved require is_permutation(ranked, @loads()), pace.suits(ranked), is_in_range(stretch)
  claim result.is_true(@loads(), stretch.start, stretch.floor)

  spec walk = walk_length(@loads(), stretch.start, stretch.floor)
  stride = Stride { gain: u32(pace.gain), checkpoints: pace.checkpoints }
  proof ranked_prefix_can_sweep(ranked, @loads(), stretch, pace, stride)
  var lanes =
    Sweep.new(ranked[..pace.count], proof_only(@loads()), @cost, @line, stretch, :lower(stride))
  var checkpoints = 0
  loop {
    invariant lanes.is_safe_so_far(), lanes.all == @loads(), lanes.stretch == stretch
    invariant walk <= checkpoints + lanes.left(sweep.lane_count)

    (passed, stalled) = lanes.advance()
    checkpoints += passed
    if stalled == 0 { return :safe(checkpoints) }

    // It takes every tooth to get past a place where the few weren't enough.
    var left = stalled
    while left != 0 {
      invariant walk <= checkpoints + lanes.left(sweep.lane_count)

      skipped = lanes.skip(masks.first_set_bit(left), @cost / 8)
      tally = @tally(skipped.start, skipped.floor, budget - checkpoints)
      :safe(more) = tally else return tally
      checkpoints += more
      left = masks.clear_first_set_bit(left)
    }
  }
}

// Whether a scan is sure to run out of effort, unless it finds an overload first.
fn Trial.outlasts(self, stretches: [Stretch], ranking: Ranking, aim: Int, effort: Size) -> Bool {
  proved require ranking.is_of(@loads()), every stretch in stretches { is_in_range(stretch) }
  claim if result { walks_over(stretches, @loads()) > effort + stretches.size }

  prefix = ranking.prefixes.first_where(few => {
    stretches.sum(stretch => @expected_steps(stretch, @cost - few.cost / 2)) > aim
  }) else ranking.prefixes[ranking.prefixes.size - 1]

  counts = parallel.map(stretches, stretch => @least_checkpoints(stretch, ranking.loads, prefix))
  prove every k, stretch in stretches {
    counts[k] < walk_length(@loads(), stretch.start, stretch.floor)
  }

  counts.sum() > effort
}

fn Trial.least_checkpoints(self, stretch: Stretch, ranked: [Load], prefix: Prefix) -> Int {
  proved require is_permutation(ranked, @loads()), prefix.is_of(ranked), is_in_range(stretch)
  claim result < walk_length(@loads(), stretch.start, stretch.floor)

  height = @teeth_height(stretch.start)
  proof ranked_prefix_leaves_out(ranked, @loads(), prefix, height, stretch.start)
  side = sweep.Side.upper(height - prefix.cost)
  var lanes = Sweep.new(ranked[..prefix.count], proof_only(@loads()), @cost, @line, stretch, side)

  // The scan may enter each lane's spans part way down, and so save a checkpoint.
  lanes.advance().0 - sweep.lane_count
}
