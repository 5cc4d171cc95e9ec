// The cores as they fill up. This accepts just the loads that `Core.verdict_on` would, but sooner.
import ./demand { Core, Finding, Load, Ticks, Verdict, max_horizon, whole_core }
import ./sieve { Probe, Sieve }

// Most scans end within this many checkpoints, which take less time than finding the hyperperiod.
const short_scan = 48

// A core with more loads than this is crowded.
const few_loads = 12

pub type Bins { pub readonly cores: List<Core>, pub readonly sieve: Sieve }

pub fn Bins.new(count: Size, longest_period: Ticks) -> Bins {
  Bins { cores: List.filled_by(count, _ => Core.new()), sieve: Sieve.new(count, longest_period) }
}

// The load has to fit.
pub fn Bins.add(edit self, index: Size, load: Load) {
  edit core = @cores[index]
  core.add(load)
  @sieve.note_share(index, core)
  if core.loads.size <= few_loads { @sieve.note_pinch(index, core, load.deadline) }
}

pub fn Bins.first_fit(edit self, load: Load, effort: Size, excluded: Size? = none) -> Size? {
  probe = @sieve.probe(load)
  var start = 0
  while @sieve.next(probe, start) is some(index) {
    if excluded != index and @verdict(index, probe, effort) is :fits { return index }
    start = index + 1
  }

  none
}

// Whether `verdict_on` is undecided on any core. It may be even where an overload is known.
pub fn Bins.is_undecided(self, load: Load, effort: Size) -> Bool {
  room = whole_core - load.share()
  @cores.any(core => core.share <= room and core.verdict_on(load, effort) is :undecided)
}

// This may say either :overloaded or :undecided where `verdict_on` says the other, but an overload
// is always real.
pub fn Bins.verdict(edit self, index: Size, probe: Probe, effort: Size) -> Verdict {
  tested claim (result is :fits) == (@cores[index].verdict_on(probe.load, effort) is :fits)

  core = @cores[index]
  load = probe.load
  spare = whole_core - (core.share + probe.share + core.loads.size + 1)
  backlog = core.backlog + load.backlog(probe.share)
  if spare <= 0 or backlog > spare * max_horizon { return core.verdict_on(load, effort) }
  if backlog < spare * load.deadline { return :fits }

  finding = scan(core, load, Int(backlog / spare), effort)
  if finding is :overload(span) { @sieve.note_pinch(index, core, span) }
  finding.verdict()
}

// Looking beyond the hyperperiod finds nothing new, and never saves a checkpoint.
fn scan(core: Core, load: Load, horizon: Int, effort: Size) -> Finding {
  due = core.loads.sum(other => other.due_within(load.deadline)) + load.cost
  if due > load.deadline { return :overload(load.deadline) }
  finding = demand.scan(core.loads, load, horizon, min(effort, short_scan))
  if finding is not :out_of_effort { return finding }
  demand.scan(
    core.loads,
    load,
    min(horizon, demand.hyperperiod(core.loads, load) else horizon),
    effort,
  )
}
