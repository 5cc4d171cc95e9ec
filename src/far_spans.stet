// On a core that's all but full, a scan can take a million checkpoints. Far out, the teeth are out
// of step, and the largest few are nearly always enough to keep the slack above 0.
//
// Averages only choose how many teeth to look at. The answer rests on the walks alone.
part of crowded

// The spans are cut into stretches of about this many checkpoints, which threads share.
const stretch_checkpoints = 16_000
const max_stretches = 16

// The total cost of the first `count` loads, and the share that the others have, in 256ths.
data Prefix { count: Size, cost: Int, other_share: Int }

// A trial's loads in order of cost, largest first, with a prefix for each group of them.
data Ranking { loads: List<Load>, prefixes: List<Prefix> }

// A sweep with `count` teeth, each of whose steps stands for `checkpoints` of the scan's.
data Pace { count: Size, gain: Int, checkpoints: Int }

// The spans up to `cleared` are safe, and have left `budget` of the effort.
fn Trial.predict_far(self, cleared: Int, budget: Int, effort: Size) -> Finding? {
  length = try @core.horizon(@extra) - cleared
  if length <= 0 { return Finding.safe }

  // Up to the horizon, the slack is never more than the teeth can add.
  if length / (@cost + sawtooth.line_error) > effort { return Finding.out_of_effort }

  count = min(2 * length / @cost / stretch_checkpoints + 1, max_stretches)
  stretches = List.filled_by(count, k => Stretch {
    start: cleared + length * (k + 1) / count,
    floor: cleared + length * k / count,
  })

  ranking = @ranking()
  expected = stretches.sum(stretch => @expected_steps(stretch, @cost / 2))
  for thrifty in [true, false] {
    // The second try looks at every tooth.
    aim = if thrifty { expected + (budget - expected) / 4 * 3 } else { expected }
    if (expected > effort or not thrifty) and @outlasts(stretches, ranking, aim, effort) {
      return Finding.out_of_effort
    }

    if expected > effort and thrifty { continue }
    match @tally_stretches(stretches, ranking, expected, aim, budget) {
      :safe(_) => return Finding.safe
      :overload(span) => return Finding.overload(span)
      :too_long => {}
    }
  }

  none
}

fn Trial.ranking(self) -> Ranking {
  unranked = @core.loads + [@extra]
  var keys = List.filled_by(unranked.size, position => (-unranked[position].cost << 16) | position)
  numbers.sort_ints(edit keys)
  loads = keys.map(key => unranked[key & 0xffff])

  var prefixes = List<Prefix>(), count = 0, cost = 0, other_share = @core.share + @extra.share()
  for group in loads.chunks(sweep.group_size) {
    count += group.size
    for load in group {
      cost += load.cost
      other_share -= load.share()
    }

    prefixes.push(Prefix { count, cost, other_share: Int(other_share >> 56) })
  }

  Ranking { loads, prefixes }
}

// Guesses how many steps a walk takes if its teeth add up to this much on average.
fn Trial.expected_steps(self, stretch: Stretch, teeth: Int) -> Int {
  slack = teeth + @line.at((stretch.start + stretch.floor) / 2)
  (stretch.start - stretch.floor) / max(slack + 1, 1) + 1
}

// Chooses the quickest pace that's expected to count no more than `allowed` checkpoints.
//
// As the span shortens, the loads that are left out take their share of the work with them. So each
// of the scan's steps is at least that share of the one before, and several can be taken as one.
fn Trial.pace(self, stretch: Stretch, prefixes: [Prefix], allowed: i128) -> Pace {
  var best = Pace { count: @core.loads.size + 1, gain: unit_gain, checkpoints: 1 }
  var least_work = Int.max_value()
  for prefix in prefixes {
    // With less to spare than this, the bound would often be negative.
    if prefix.cost * 3 / 8 + @line.at(stretch.floor) < 0 { continue }

    plain_steps = @expected_steps(stretch, prefix.cost / 2)
    var gain = 0
    for checkpoints in 1..=16 {
      gain = unit_gain + gain * prefix.other_share / 256
      steps = plain_steps * unit_gain / gain
      if steps * checkpoints > allowed { break }
      work = steps * (prefix.count + sweep.group_size)
      if work < least_work {
        (best, least_work) = (Pace { count: prefix.count, gain, checkpoints }, work)
      }
    }
  }

  best
}

// `aim` is the count to choose paces for. Each stretch gets its part of that.
fn Trial.tally_stretches(
  self,
  stretches: [Stretch],
  ranking: Ranking,
  expected: Int,
  aim: Int,
  budget: Int,
) -> Tally {
  tallies = parallel.map(stretches, stretch => {
    allowed = i128(@expected_steps(stretch, @cost / 2)) * aim / expected
    @tally_stretch(stretch, ranking.loads, @pace(stretch, ranking.prefixes, allowed), budget)
  })

  var total = 0
  for tally in tallies {
    :safe(checkpoints) = tally else return tally
    total += checkpoints
  }

  if total <= budget { :safe(total) } else { :too_long }
}

fn Trial.tally_stretch(self, stretch: Stretch, ranked: [Load], pace: Pace, budget: Int) -> Tally {
  var lanes = Sweep.new(
    ranked[..pace.count],
    proof_only(@loads()),
    @cost,
    @line,
    stretch,
    :lower(u32(pace.gain)),
  )
  var checkpoints = 0
  loop {
    (steps, stalled) = lanes.advance()
    checkpoints += steps * pace.checkpoints
    if stalled == 0 { return :safe(checkpoints) }

    // It takes every tooth to get past a place where the few weren't enough.
    var left = stalled
    while left != 0 {
      skipped = lanes.skip(masks.first_set_bit(left), @cost / 8)
      tally = @tally(skipped.start, skipped.floor, budget - checkpoints)
      :safe(more) = tally else return tally
      checkpoints += more
      left = masks.clear_first_set_bit(left)
    }
  }
}

// Whether a scan is sure to run out of effort, unless it finds an overload first.
fn Trial.outlasts(self, stretches: [Stretch], ranking: Ranking, aim: Int, effort: Size) -> Bool {
  prefix = ranking.prefixes.first_where(few => {
    stretches.sum(stretch => @expected_steps(stretch, @cost - few.cost / 2)) > aim
  }) else ranking.prefixes[ranking.prefixes.size - 1]

  all: ProofOnly<List<Load>> = proof_only(@loads())
  steps = parallel.map(stretches, stretch => {
    var lanes = Sweep.new(
      ranking.loads[..prefix.count],
      all,
      @cost,
      @line,
      stretch,
      :upper(@cost - prefix.cost),
    )

    // The scan may enter each lane's spans part way down, and so save a checkpoint.
    lanes.advance().0 - sweep.lane_count
  })

  steps.sum() > effort
}
