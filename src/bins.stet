// The cores as they fill up. This accepts just the loads that `Core.verdict_on` would, but sooner.
// shortcuts.stet says which shortcuts each test takes.
import ./crowded { Crowd }
import ./demand {
  Core, Load, Margin, Ticks, Verdict, max_horizon, names_overload, overloads, passes, passes_up_to,
  whole_core,
}
import ./notebook { Notebook }
import ./sawtooth { Line }
import ./shortcuts { Length, is_crowded, uses_bounds, uses_last_overload, uses_notebook }
import ./sieve { Pinch, Probe, Sieve }

// With more than this to spare, a scan is too short for finding the hyperperiod to pay.
const ample_spare = whole_core / 128
const ample_effort = 1000  // Such a scan seldom takes more.

pub type Bins {
  pub readonly cores: List<Core>,
  pub readonly sieve: Sieve,
  crowds: List<Crowd>,
  pub readonly notebook: Notebook,
}
  claim @sieve.loads.size == @cores.size
  claim every index, core in @cores { @sieve.loads[index] == core.loads }
  claim @crowds.size <= @cores.size
  claim every index, crowd in @crowds { crowd.follows(@cores[index].loads) }

pub fn Bins.new(count: Size, longest_period: Ticks, take notes: Notebook = Notebook.new()) -> Bins {
  Bins {
    cores: List.filled_by(count, _ => Core.new()),
    sieve: Sieve.new(count, longest_period),
    crowds: [],
    notebook: notes,
  }
}

pub spec fn can_take(cores: [Core], index: Int, load: Load) -> Bool {
  0 <= index < cores.size and passes(cores[index].loads + [load])
}

pub spec fn fits_nowhere(cores: [Core], load: Load) -> Bool {
  every core in cores { not passes(core.loads + [load]) }
}

pub fn Bins.add(edit self, index: Size, load: Load) {
  proved require can_take(@cores, index, load)
  claim @cores.size == old @cores.size
  claim every other, core in @cores {
    core.loads == (old @cores)[other].loads + if other == index { [load] } else { [] }
  }

  edit core = @cores[index]
  core.add(load)
  @sieve.note_load(index, core, load)
  if not is_crowded(core) { @sieve.note_pinch(index, Pinch.within(core, load.deadline)) }
}

pub fn Bins.first_fit(edit self, load: Load, effort: Size, excluded: [Size] = []) -> Size? {
  claim @cores == old @cores
  claim if result is some(index) { can_take(@cores, index, load) and not excluded.has(index) }

  // It's the core that asking the plain test about each in turn would find.
  claim every index, core in @cores {
    if index <= (result else @cores.size)
        and not excluded.has(index)
        and core.verdict_on(load, effort) returns verdict {
      (verdict is :fits) == (result == index)
    }
  }

  probe = @sieve.probe(load)
  var start = 0
  while @sieve.next(probe, start) is some(index) {
    invariant every earlier, core in @cores {
      if earlier < start
          and not excluded.has(earlier)
          and core.verdict_on(load, effort) returns verdict {
        verdict is not :fits
      }
    }

    if not excluded.has(index) and @examine(index, probe, effort) is :fits { return index }
    start = index + 1
  }

  none
}

// Asks of one core what `first_fit` does of each. An undecided test counts as a no.
pub fn Bins.is_shown_to_take(edit self, index: Size, load: Load, effort: Size) -> Bool {
  claim @cores == old @cores
  claim if result { can_take(@cores, index, load) }

  probe = @sieve.probe(load)
  not @sieve.is_pinched(index, probe) and @examine(index, probe, effort) is :fits
}

// Whether `verdict_on` finds every core overloaded. It may be undecided even where an overload is
// known.
pub fn Bins.all_overloaded_by(edit self, load: Load, effort: Size) -> Bool {
  claim @cores == old @cores
  claim if result { fits_nowhere(@cores, load) }

  roomy = @sieve.with_share_for(@sieve.probe(load))
  for done, index in roomy {
    invariant every earlier in roomy[..done] { not can_take(@cores, earlier, load) }

    if not @is_overloaded(index, load, effort) { return false }
  }

  true
}

// Whether `verdict_on` finds the core overloaded.
pub fn Bins.is_overloaded(edit self, index: Size, load: Load, effort: Size) -> Bool {
  require index < @cores.size
  claim @cores == old @cores
  claim if result { not passes(@cores[index].loads + [load]) }
  claim if @cores[index].verdict_on(load, effort) returns verdict {
    result == (verdict is :overloaded(_))
  }

  core = @cores[index]
  margin = core.margin_with(load, load.share())
  if not shortcuts.may_be_long(margin) { return core.verdict_on(load, effort) is :overloaded(_) }

  horizon = core.horizon(load)
  reach = horizon else max_horizon
  length = Length(core, load, margin, reach, effort)
  if uses_notebook(length) and @notebook.has_no_overload(index, core, load, effort) { return false }
  is_ruled_out = uses_bounds(:screening, core, length)
    and crowd_at(edit @crowds, index).rules_out_overload(core, load, Line(margin), reach, effort)
  if not is_ruled_out and core.verdict_of_scan(load, horizon, effort) is :overloaded(_) {
    return true
  }

  if uses_notebook(length) { @notebook.note_no_overload(index, core, load, effort) }
  false
}

// Whether the core's bounds show that a scan can't finish with this effort.
// `reach` is the scan's horizon.
pub fn Bins.is_known_to_run_out(
  edit self,
  index: Size,
  load: Load,
  reach: Int,
  effort: Size,
) -> Bool {
  require index < @cores.size
  claim @cores == old @cores
  claim if result and @cores[index].verdict_on(load, effort) returns verdict {
    verdict is not :fits
  }

  core = @cores[index]
  margin = core.margin_with(load, load.share())
  length = Length(core, load, margin, reach, effort)
  if not (uses_bounds(:screening, core, length) and margin.has_horizon()) { return false }
  horizon = margin.horizon()
  prove horizon <= max_horizon, horizon == demand.backlog_horizon(core.loads + [load])
  known = crowd_at(edit @crowds, index).predict(core, load, Line(margin), horizon, effort)
  known is some(:undecided)
}

// Tests whether the core could take the probe's load, by the quickest way that applies. Where
// `verdict_on` is undecided this may find an overload, and the other way around.
pub fn Bins.examine(edit self, index: Size, probe: Probe, effort: Size) -> Verdict {
  require index < @cores.size
  claim @cores == old @cores

  // A load is only accepted if the core still passes with it, and an overload is always real.
  claim if result is :fits { passes(@cores[index].loads + [probe.load]) }
  claim if result is :overloaded(_) { not passes(@cores[index].loads + [probe.load]) }
  claim if result is :overloaded(some(span)) { overloads(@cores[index].loads + [probe.load], span) }

  // A core that would plainly be more than full is overloaded, at any effort.
  claim if demand.total_share(@cores[index].loads + [probe.load]) > whole_core {
    result is :overloaded(_)
  }

  // At every effort, it accepts just the loads that the plain test does.
  claim if @cores[index].verdict_on(probe.load, effort) returns verdict {
    (result is :fits) == (verdict is :fits)
  }

  core = @cores[index]
  load = probe.load
  margin = core.margin_with(load, probe.share)
  Margin { spare, backlog } = margin
  if not margin.has_horizon() {
    // With no horizon, no scan could show that it fits.
    if not core.is_overfilled_by(probe.share) and backlog > 0 and core.horizon(load) is none {
      return :undecided
    }

    return core.verdict_on(load, effort)
  }

  proof demand.backlog_sets_horizon(core.loads + [load], spare, backlog / spare)
  if backlog < spare * load.deadline {
    prove backlog / spare < load.deadline
    proof demand.passes_before_first_deadline(core.loads, load)
    return :fits
  }

  // This is the commonest overload. It says little about other loads, so it isn't remembered.
  if not is_crowded(core) and excess(core, load, load.deadline) > 0 {
    return :overloaded(load.deadline)
  }

  @test_in_full(index, load, margin, effort)
}

// Takes the answer from the notebook, from the core's bounds, or else from a scan.
fn Bins.test_in_full(edit self, index: Size, load: Load, margin: Margin, effort: Size) -> Verdict {
  proved require index < @cores.size
  spec all = old @cores[index].loads + [load]
  proved require demand.have_horizon(all),
    margin.spare == demand.spare_of(all),
    margin.backlog == demand.total_backlog(all)
  claim @cores == old @cores, notebook.is_right(result, @cores[index].loads, load, effort)

  core = @cores[index]
  horizon = margin.horizon()
  proof demand.backlog_sets_horizon(all, margin.spare, horizon)

  if uses_last_overload(core, margin)
      and @notebook.last_overload(index) is some(span)
      and excess(core, load, span) > 0 {
    return :overloaded(span)
  }

  length = Length(core, load, margin, horizon, effort)
  var known = if uses_notebook(length) {
    @notebook.verdict(index, core, load, effort)
  } else {
    none
  }

  if known is none and uses_bounds(:deciding, core, length) {
    known = crowd_at(edit @crowds, index).predict(core, load, Line(margin), horizon, effort)
  }

  var verdict = known else scan(core, load, margin.spare, horizon, effort), reach = horizon
  if verdict is :overloaded(some(span)) {
    reach = @learn(index, load, span)
    verdict = :overloaded(reach)
  }

  // A scan stops at an overload, so one that's near is as quick to find again.
  if uses_notebook(Length(@cores[index], load, margin, reach, effort)) {
    @notebook.note_verdict(index, @cores[index], load, effort, verdict)
  }

  verdict
}

// Few cores ever need a Crowd, so the list only goes as far as the last that has.
inline fn crowd_at(edit crowds: List<Crowd>, index: Size) -> edit Crowd {
  crowds.grow_to(index + 1, Crowd.new())
  crowds[index]
}

// Remembers why the load didn't fit. Returns a span that it overloads at least as badly.
pub fn Bins.learn(edit self, index: Size, load: Load, found: Int) -> Int {
  proved require found >= 0
  claim index < @cores.size, @cores == old @cores, result >= 0
  claim if overloads(@cores[index].loads + [load], found) {
    overloads(@cores[index].loads + [load], result)
  }

  core = @cores[index]
  span = if is_crowded(core) { found } else { worst_before(core, load, found) }
  @sieve.note_pinch(index, Pinch.within(core, span))
  span
}

// A scan meets an overload at its tail. It's worst at the deadline that began it, and a pinch there
// stops many more loads.
fn worst_before(core: Core, load: Load, found: Int) -> Int {
  claim if found >= 0 { result >= 0 }
  claim if overloads(core.loads + [load], found) { overloads(core.loads + [load], result) }

  if core.loads.size == 1 { return found }
  var worst = found, most = excess(core, load, found)
  for other in core.loads {
    // A span only replaces an overloaded one if it's overloaded too.
    invariant if found >= 0 { worst >= 0 }
    invariant if overloads(core.loads + [load], found) {
      most > 0 and overloads(core.loads + [load], worst)
    }

    if other.deadline > found { continue }
    span = found - (found - other.deadline) % other.period
    over = excess(core, load, span)
    if over > most { (worst, most) = (span, over) }
  }

  worst
}

// How much more work would be due within the span than fits.
inline fn excess(core: Core, load: Load, span: Int) -> Int {
  demand.due_within(core.loads, load, span) - span
}

// Looking beyond the hyperperiod finds nothing new, and never saves a checkpoint.
fn scan(core: Core, load: Load, spare: i128, horizon: Int, effort: Size) -> Verdict {
  proved require demand.have_horizon(core.loads + [load]),
    horizon == demand.backlog_horizon(core.loads + [load])
  claim if result is :fits { demand.effort_needed(core.loads, load) <= effort }
  claim if result is :undecided { demand.effort_needed(core.loads, load) > effort }
  claim if result is :fits { passes_up_to(core.loads + [load], horizon) }
  claim if result is :overloaded(span) { names_overload(core.loads + [load], span) }

  proof demand.scans_grow(
    core.loads + [load],
    load.deadline - 1,
    demand.horizon_of(core.loads, load),
    horizon,
  )
  if spare > ample_spare and effort >= ample_effort {
    verdict = demand.scan(core.loads, load, horizon, effort, _ => {})
    if verdict is not :undecided { return verdict }
  }

  demand.scan(core.loads, load, core.horizon(load) else horizon, effort, _ => {})
}
