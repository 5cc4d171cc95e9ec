// A shortcut to the longest first piece that any core can take. It ranks the cores by upper bounds,
// which are cheap, and only those that could win get a demand test.
import ./bins { Bins }
import ./demand { Core, Load, max_windows, whole_core }
import ./pieces
import ./sieve { Pinch, Probe }
import ./workload { Task }

// Only the last few ticks of a piece are worth trying one by one.
const max_long_tests = 6

// A core, and the longest first piece that it can take.
pub data Offer { core: Size, handoff: Int }

// What a binary search finds on a core may depend on where it starts.
data Unsure {}

// Returns the offer that a binary search of every core would rank first. It's none if there's no
// offer, or if undecided tests leave that in doubt.
pub fn longest(edit cores: Bins, task: Task, effort: Size) -> Offer? {
  {
    favorite = try best(
      edit cores,
      task,
      1,
      (edit all, core, at_least) => upper_bound(all, core, task, at_least),
    )
    handoff = settle(edit cores, favorite.core, task, 1, effort)
    if handoff == favorite.handoff { return favorite }
    best(edit cores, task, handoff else 1, (edit all, core, at_least) => {
      if core == favorite.core { handoff } else { settle(edit all, core, task, at_least, effort) }
    })
  } catch Unsure {} {
    none
  }
}

// A tie goes to the lowest core. The last cores tend to have the most room, so starting with them
// rules out the others sooner.
inline fn best<E>(
  edit cores: Bins,
  task: Task,
  at_least: Int,
  measure: fn(edit Bins, Size, Int) -> Int? fails E,
) -> Offer? {
  var leader: Offer? = none, to_match = probe(cores, task, at_least), end: Size = cores.cores.size
  while cores.sieve.previous(to_match, end) is some(core) {
    end = core
    if measure(edit cores, core, to_match.load.cost) is some(handoff)
        and handoff >= to_match.load.cost {
      leader = Offer { core, handoff }
      to_match = probe(cores, task, handoff)
    }
  }

  leader
}

// Returns the longest first piece that isn't ruled out without a scan, or less than `at_least`.
fn upper_bound(cores: Bins, core: Size, task: Task, at_least: Int) -> Int {
  by_share = Int(((whole_core - cores.cores[core].share) * task.load.period) >> 64)
  most = min(task.load.cost - 1, by_share)
  if most <= at_least or not cores.sieve.is_pinched(core, probe(cores, task, most)) { return most }
  at_least - 1 + (most - at_least).partition_point(more => {
    not cores.sieve.is_pinched(core, probe(cores, task, at_least + more))
  })
}

// Returns the longest first piece that the core is shown to take, unless it's below `at_least`.
//
// A binary search is only sure to end there if no test of a shorter piece is undecided. A shorter
// piece can only have more work due at a checkpoint that falls within one of this piece's turns,
// and it then catches up at its next checkpoint. So counting those twice bounds all of their tests.
fn settle(edit cores: Bins, index: Size, task: Task, at_least: Int, effort: Size) -> Int? {
  // On an all but empty core, rounding could give a shorter piece a more distant horizon.
  if cores.cores[index].share < task.load.period { fail Unsure {} }

  var handoff = upper_bound(cores, index, task, at_least), found: Int? = none, long_tests = 0
  while handoff >= if found is none { at_least } else { 1 } {
    core = cores.cores[index]
    piece = pieces.first_load(task, handoff)
    horizon = core.horizon(piece) else fail Unsure {}
    var shorter_effort = 2 * max_windows
    match demand.scan(core.loads, piece, horizon, effort, span => {
      shorter_effort += 1 + Int(span % piece.period < piece.cost)
    }) {
      :overload(span) => {
        worst = cores.learn(index, piece, span)
        handoff = shortened(piece, cores.cores[index], worst)
        continue
      }
      :safe => {
        found = found else handoff
        if shorter_effort <= effort { break }
      }
      :out_of_effort => if found is not none { fail Unsure {} }
    }

    long_tests += 1
    if long_tests > max_long_tests { fail Unsure {} }
    handoff -= 1
  }

  found
}

// Bounds a first piece, given a longer one that overloads a span. It has to fit as many jobs by the
// core's last deadline in that span, or else by the last job's own.
fn shortened(piece: Load, core: Core, span: Int) -> Int {
  pinch = Pinch.within(core, span)
  jobs = (span + piece.period - piece.deadline) / piece.period
  by_own_deadline = if jobs > 1 { piece.period - pinch.due.ceil_div(jobs - 1) } else { 0 }
  max((pinch.span - pinch.due) / jobs, by_own_deadline)
}

fn probe(cores: Bins, task: Task, handoff: Int) -> Probe {
  cores.sieve.probe(pieces.first_load(task, handoff))
}
