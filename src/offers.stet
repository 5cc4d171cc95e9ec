// A shortcut to the longest first piece that any core can take. It ranks the cores by upper bounds,
// which are cheap, and only those that could win get a demand test.
import ./bins { Bins }
import ./demand { Core, Load, max_windows, whole_core }
import ./pieces
import ./sieve { Pinch, Probe }
import ./workload { Task }

// Only the last few ticks of a piece are worth trying one by one.
const max_long_tests = 8

// A core, and the longest first piece that it can take.
pub data Offer { core: Size, handoff: Int }

// An offer that's missing has a handoff of 0.
pub spec fn Offer.is_sound(self, cores: [Core], task: Task) -> Bool {
  @handoff == 0
    or (1 <= @handoff < task.load.cost and bins.can_take(cores, @core, Load {
      cost: @handoff,
      deadline: @handoff,
      period: task.load.period,
    }))
}

// What the demand test says about a first piece. One that `fits_easily` has every shorter one fit
// too.
type Outcome = fits_easily | fits | at_most(Int) | undecided

// Returns the offer that a binary search of every core would rank first. It's none if there's no
// offer, or if a few tests leave that in doubt.
pub fn longest(edit cores: Bins, task: Task, effort: Size) -> Offer? {
  claim cores.cores == old cores.cores
  claim if result is some(offer) { offer.is_sound(cores.cores, task) }

  highest = highest_bound(cores, task)

  // With fine ticks a bound may fall very slowly, and then the binary search is quicker.
  var tests_left = 32 + cores.cores.size / 16, long_tests = 0
  for floor in [highest - highest / 16, highest - highest / 4, highest / 4, 0] {
    var hopes = Heap.of(bounds(cores, task, max(floor, 1)), is_better)
    while hopes.pop(is_better) is some(hope) and hope.handoff >= max(floor, 1) {
      if tests_left == 0 { return none }
      tests_left -= 1
      match examine(edit cores, task, hope, effort) {
        :fits_easily => return hope
        :fits => return if all_shorter_fit(edit cores, task, hope, effort) { hope } else { none }
        :at_most(handoff) => hopes.push(Offer { ..hope, handoff }, is_better)
        :undecided => {
          long_tests += 1
          if long_tests > max_long_tests { return none }
          hopes.push(Offer { ..hope, handoff: hope.handoff - 1 }, is_better)
        }
      }
    }
  }

  none
}

fn is_better(a: Offer, b: Offer) -> Bool { (a.handoff, b.core) > (b.handoff, a.core) }

// The last cores tend to have the most room, so starting with them rules out the others sooner.
fn highest_bound(cores: Bins, task: Task) -> Int {
  var highest = 0, end: Size = cores.cores.size
  while highest + 1 < task.load.cost
      and cores.sieve.previous(probe(cores, task, highest + 1), end) is some(core) {
    highest = max(highest, upper_bound(cores, core, task, highest + 1))
    end = core
  }

  highest
}

// Returns the bound for each core that might take a first piece of this length.
fn bounds(cores: Bins, task: Task, at_least: Int) -> List<Offer> {
  shortest = probe(cores, task, at_least)
  var found = List<Offer>(), end: Size = cores.cores.size
  while cores.sieve.previous(shortest, end) is some(core) {
    found.push(Offer { core, handoff: upper_bound(cores, core, task, at_least) })
    end = core
  }

  found
}

// Returns the longest first piece that isn't ruled out without a scan, or less than `at_least`.
fn upper_bound(cores: Bins, core: Size, task: Task, at_least: Int) -> Int {
  by_share = Int(((whole_core - cores.cores[core].share) * task.load.period) >> 64)
  most = min(task.load.cost - 1, by_share)
  if most <= at_least or not cores.sieve.is_pinched(core, probe(cores, task, most)) { return most }
  at_least - 1 + (most - at_least).partition_point(more => {
    not cores.sieve.is_pinched(core, probe(cores, task, at_least + more))
  })
}

// A binary search is only sure to end at the offer if no test of a shorter piece is undecided.
fn all_shorter_fit(edit cores: Bins, task: Task, offer: Offer, effort: Size) -> Bool {
  claim cores.cores == old cores.cores

  for handoff in reverse max(offer.handoff - max_long_tests, 1)..offer.handoff {
    outcome = examine(edit cores, task, Offer { ..offer, handoff }, effort)
    if outcome is not :fits { return outcome is :fits_easily }
  }

  false
}

// A shorter piece can only have more work due at a checkpoint that falls within one of this piece's
// turns, and it then catches up at its next. So counting those twice bounds all of their tests.
fn examine(edit cores: Bins, task: Task, offer: Offer, effort: Size) -> Outcome {
  claim cores.cores == old cores.cores
  claim if result is :fits_easily | :fits { offer.is_sound(cores.cores, task) }

  core = cores.cores[offer.core]
  piece = pieces.first_load(task, offer.handoff)
  horizon = core.horizon(piece) else return :undecided
  var shorter_effort = 2 * max_windows
  finding = demand.scan(core.loads, piece, horizon, effort, span => {
    shorter_effort += 1 + Int(span % piece.period < piece.cost)
  })

  match finding {
    // On an all but empty core, rounding could give a shorter piece a more distant horizon.
    :safe if shorter_effort <= effort and core.share >= piece.period => :fits_easily
    :safe => :fits
    :out_of_effort => :undecided
    :overload(span) => {
      worst = cores.learn(offer.core, piece, span)
      :at_most(shortened(piece, cores.cores[offer.core], worst))
    }
  }
}

// Bounds a first piece, given a longer one that overloads a span. It has to fit as many jobs by the
// core's last deadline in that span, or else by the last job's own.
fn shortened(piece: Load, core: Core, span: Int) -> Int {
  proved require span >= 0

  pinch = Pinch.within(core, span)
  jobs = (span + piece.period - piece.deadline) / piece.period
  by_own_deadline = if jobs > 1 { piece.period - pinch.due.ceil_div(jobs - 1) } else { 0 }
  max((pinch.span - pinch.due) / jobs, by_own_deadline)
}

fn probe(cores: Bins, task: Task, handoff: Int) -> Probe {
  cores.sieve.probe(pieces.first_load(task, handoff))
}
