// Predicts what `demand.scan` would find, from bounds on the core's slack. That pays on a core with
// many loads, or for a very long scan.
//
// A scan's next checkpoint never rises when this one falls. So a walk whose steps are too short
// takes at least as many as the scan, and one whose steps are too long takes at most as many.
import masks
import parallel
import sorted/numbers
import ./demand {
  Core, Load, Verdict, max_windows, names_overload, overloads, passes, passes_between, passes_up_to,
  walk_length, whole_core,
}
import ./sawtooth { Line, Saw, block_size, max_blocks, max_cost, max_time, total_cost }
import ./sweep { Stretch, Stride, Sweep, unit_gain }

part far_spans, proofs/far_spans

// Most overloads come early, so the first spans are walked with every tooth, and only those beyond
// them are swept. These are in units of the loads' total cost, which is about two steps of a scan.
const earliest_spans = 8
const near_spans = 64

// A core's first `count` loads, which are kept from one test to the next.
pub type Crowd { saw: Saw, count: Size, cost: Int }

pub fn Crowd.new() -> Crowd { Crowd { saw: Saw.new(0), count: 0, cost: 0 } }

// The saw may also still have the last test's extra load.
pub spec fn Crowd.follows(self, loads: [Load]) -> Bool {
  @count <= loads.size
    and @count <= @saw.loads.size <= @count + 1
    and @saw.loads[..@count] == loads[..@count]
    and @cost == total_cost(loads[..@count])
}

// One test. The saw has the extra load too, and `cost` is the total of them all.
type Trial { core: read Core, extra: Load, saw: read Saw, line: Line, cost: Int }
  claim @saw.loads == @core.loads + [@extra]
  claim @line.is_of(@core.loads + [@extra]), @cost == total_cost(@core.loads + [@extra])

spec fn Trial.loads(self) -> [Load] { @core.loads + [@extra] }

// The spans up to `cleared` are safe, and have left `budget` of the effort.
data Progress { cleared: Int, budget: Int }

// If some spans are safe, this is the most checkpoints that a scan can need for them.
type Tally = safe(Int) | overloaded(Int) | too_long

spec fn Tally.is_true(self, loads: [Load], start: Int, floor: Int) -> Bool {
  match self {
    :safe(checkpoints) =>
      passes_between(loads, floor + 1, start) and walk_length(loads, start, floor) <= checkpoints
    :overloaded(span) => overloads(loads, span)
    :too_long => true
  }
}

// Returns none if the bounds can't tell.
pub fn Crowd.predict(
  edit self,
  core: Core,
  extra: Load,
  line: Line,
  horizon: Int,
  effort: Size,
) -> Verdict? {
  proved require @follows(core.loads), line.is_of(core.loads + [extra])
  proved require demand.have_horizon(core.loads + [extra])
  proved require horizon >= demand.backlog_horizon(core.loads + [extra])
  claim @follows(core.loads)
  claim if result is some(:fits) { passes_up_to(core.loads + [extra], horizon) }
  claim if result is some(:fits) { demand.effort_needed(core.loads, extra) <= effort }
  claim if result is some(:undecided) { demand.effort_needed(core.loads, extra) > effort }
  claim if result is some(:overloaded(span)) { names_overload(core.loads + [extra], span) }

  if not @catch_up(core, extra) { return none }
  trial = Trial { core, extra, saw: @saw, line, cost: @cost + extra.cost }

  var progress = Progress { cleared: extra.deadline - 1, budget: effort - max_windows }
  earliest = try trial.clear(edit progress, min(horizon, earliest_spans * trial.cost))
  if earliest is not :fits { return earliest }

  // The hyperperiod may be nearer. It's only worth finding if there's a long way still to go.
  near_end = near_spans * trial.cost
  reach = if horizon > near_end { try core.horizon(extra) } else { horizon }
  near = try trial.clear(edit progress, min(reach, near_end))
  if near is not :fits { return near }

  Progress { cleared, budget } = progress
  proof cleared_spans_are_paid_for(trial, budget, cleared, effort)
  if cleared >= reach { Verdict.fits } else { trial.predict_far(cleared, reach, budget, effort) }
}

// Tests the spans up to `end` that aren't cleared yet. Returns none if the budget runs out.
inline fn Trial.clear(self, edit progress: Progress, end: Int) -> Verdict? {
  proved require progress.cleared >= @extra.deadline - 1, passes_up_to(@loads(), progress.cleared)
  claim passes_up_to(@loads(), progress.cleared)
  claim every effort: Size {
    if @has_left(old progress.budget, old progress.cleared, effort) {
      @has_left(progress.budget, progress.cleared, effort)
    }
  }

  claim if result is some(:fits) { progress.cleared >= end }
  claim if result is some(:overloaded(span)) { names_overload(@loads(), span) }
  claim result is not some(:undecided)

  if end <= progress.cleared { return Verdict.fits }
  match @tally(end, progress.cleared, progress.budget) {
    :safe(checkpoints) => {
      proof demand.walk_splits(@loads(), end, progress.cleared, @extra.deadline - 1)
      progress = Progress { cleared: end, budget: progress.budget - checkpoints }
      Verdict.fits
    }
    :overloaded(span) => Verdict.overloaded(span)
    :too_long => none
  }
}

// Whether the bounds show that a scan would find no overload in this many checkpoints.
pub fn Crowd.rules_out_overload(
  edit self,
  core: Core,
  extra: Load,
  line: Line,
  horizon: Int,
  effort: Size,
) -> Bool {
  spec all = core.loads + [extra]
  proved require @follows(core.loads), line.is_of(all), line.spare > 0
  proved require horizon == min(demand.horizon_of(core.loads, extra), demand.max_horizon),
    horizon >= 0
  claim @follows(core.loads)
  claim if result { not demand.has_overload_in_reach(core.loads, extra, effort) }

  if not @catch_up(core, extra) { return false }
  trial = Trial { core, extra, saw: @saw, line, cost: @cost + extra.cost }

  // This is as far as the scan could look if every step were as long as one can be.
  height = trial.teeth_height(horizon)
  reach = Int(min(2 * (extra.deadline + i128(effort) * (height + 1)), horizon))
  prove every span in reach + 1..=horizon {
    not demand.is_in_reach(core.loads, extra, span, effort)
  } by {
    long_walk_outlasts(all, span / 2, extra.deadline - 1, height, effort)
  }

  near = max(min(reach, near_spans * trial.cost), extra.deadline - 1)
  trial.tally(near, extra.deadline - 1, no_limit) is :safe(_)
    and (reach <= near or trial.search(near, reach, trial.ranking()) is :fits)
}

// Returns false if there are too many loads for a saw, or they cost too much.
fn Crowd.catch_up(edit self, core: Core, extra: Load) -> Bool {
  proved require @follows(core.loads)
  claim @follows(core.loads)
  claim if result {
    @saw.loads == core.loads + [extra]
      and @cost == total_cost(core.loads)
      and core.loads.size < max_blocks * block_size
  }

  if core.loads.size >= max_blocks * block_size { return false }
  loop {
    load = core.loads.get(@count) else extra
    if load.cost.bit_width() > @saw.cost_bits {
      largest = max(core.loads.max_by(other => other.cost)?.cost else 1, extra.cost)
      if largest >= max_cost { return false }
      self = Crowd { saw: Saw.new(largest.bit_width()), count: 0, cost: 0 }
      continue
    }

    @saw.set(@count, load)
    if @count == core.loads.size { return @cost + extra.cost < max_cost }
    @count += 1
    @cost += load.cost
  }
}

// Covers the spans from `start` down to just above `floor`, with every tooth.
fn Trial.tally(self, start: Int, floor: Int, budget: Int) -> Tally {
  claim result.is_true(@loads(), start, floor)
  claim if result is :safe(count) { count < budget }

  var span = start, checkpoints = 0
  loop {
    invariant passes_between(@loads(), max(span, floor) + 1, start)
    invariant walk_length(@loads(), start, floor)
      <= checkpoints + walk_length(@loads(), span, floor)

    walk = @saw.walk(@line, @cost, span, floor, budget - checkpoints)
    checkpoints += walk.steps
    if checkpoints >= budget { return :too_long }
    if walk.span <= floor { return :safe(checkpoints) }

    due = demand.due_within(@core.loads, @extra, walk.span)
    if due > walk.span { return :overloaded(walk.span) }
    proof demand.skip_is_safe(@loads(), walk.span)
    span = due - 1
    checkpoints += 1
  }
}
