// A shortcut to the longest first piece of what's left of a task, on any core that has no piece of
// it. It ranks the cores by upper bounds, which are cheap, and only those that could win get a
// demand test.
import ./bins { Bins }
import ./demand { Core, Load, Verdict, max_windows, whole_core }
import ./pieces { Rest }
import ./sieve { Pinch, Probe }

// Only the last few ticks of a piece are worth trying one by one.
const max_long_tests = 8

// A core, and the longest first piece that it can take.
pub data Offer { core: Size, handoff: Int }

// An offer that's missing has a handoff of 0.
pub spec fn Offer.is_sound(self, cores: [Core], rest: Rest) -> Bool {
  @handoff == 0
    or (rest.can_hand_off(@handoff) and not rest.is_on(@core) and bins.can_take(cores, @core, Load {
      cost: @handoff,
      deadline: @handoff,
      period: rest.load.period,
    }))
}

// The verdict on a first piece, and whether its scan shows that every shorter one's would accept.
data Scanned { verdict: Verdict, covers_shorter: Bool = false }

// Returns the offer that a binary search of every core would rank first. It's none if there's no
// offer, or if a few tests leave that in doubt.
pub fn longest(edit cores: Bins, rest: Rest, effort: Size) -> Offer? {
  claim cores.cores == old cores.cores
  claim if result is some(offer) { offer.is_sound(cores.cores, rest) }

  highest = highest_bound(cores, rest)

  // With fine ticks a bound may fall very slowly, and then the binary search is quicker.
  var tests_left = 32 + cores.cores.size / 16, long_tests = 0
  for floor in [highest - highest / 16, highest - highest / 4, highest / 4, 0] {
    at_least = max(floor, rest.shortest_piece())
    var hopes = Heap.of(bounds(cores, rest, at_least), is_better)
    while hopes.pop(is_better) is some(hope) and hope.handoff >= at_least {
      if rest.is_on(hope.core) { continue }
      if tests_left == 0 { return none }
      tests_left -= 1
      Scanned { verdict, covers_shorter } = scan_offer(edit cores, rest, hope, effort)
      match verdict {
        :fits => {
          is_longest = covers_shorter or all_shorter_fit(edit cores, rest, hope, effort)
          return if is_longest { hope } else { none }
        }
        :overloaded(span) => {
          overload = span else panic("a scan says where an overload is")
          hopes.push(lowered(edit cores, rest, hope, overload), is_better)
        }
        :undecided => {
          long_tests += 1
          if long_tests > max_long_tests { return none }
          hopes.push(Offer { ..hope, handoff: hope.handoff - 1 }, is_better)
        }
      }
    }
  }

  none
}

fn is_better(a: Offer, b: Offer) -> Bool { (a.handoff, b.core) > (b.handoff, a.core) }

// The last cores tend to have the most room, so starting with them rules out the others sooner.
fn highest_bound(cores: Bins, rest: Rest) -> Int {
  var highest = rest.shortest_piece() - 1, end: Size = cores.cores.size
  while highest + 1 < rest.load.cost
      and cores.sieve.previous(probe(cores, rest, highest + 1), end) is some(core) {
    end = core
    if not rest.is_on(core) {
      highest = max(highest, upper_bound(cores, core, rest, highest + 1))
    }
  }

  highest
}

// Returns the bound for each core that might take a first piece of this length.
fn bounds(cores: Bins, rest: Rest, at_least: Int) -> List<Offer> {
  shortest = probe(cores, rest, at_least)
  var found = List<Offer>(), end: Size = cores.cores.size
  while cores.sieve.previous(shortest, end) is some(core) {
    found.push(Offer { core, handoff: upper_bound(cores, core, rest, at_least) })
    end = core
  }

  found
}

// Returns the longest first piece that isn't ruled out without a scan, or less than `at_least`.
fn upper_bound(cores: Bins, core: Size, rest: Rest, at_least: Int) -> Int {
  by_share = Int(((whole_core - cores.cores[core].share) * rest.load.period) >> 64)
  most = min(rest.load.cost - 1, by_share)
  if most <= at_least or not cores.sieve.is_pinched(core, probe(cores, rest, most)) { return most }
  at_least - 1 + (most - at_least).partition_point(more => {
    not cores.sieve.is_pinched(core, probe(cores, rest, at_least + more))
  })
}

// A binary search is only sure to end at the offer if no test of a shorter piece is undecided.
fn all_shorter_fit(edit cores: Bins, rest: Rest, offer: Offer, effort: Size) -> Bool {
  claim cores.cores == old cores.cores

  for handoff in reverse max(offer.handoff - max_long_tests, rest.shortest_piece())..offer.handoff {
    scanned = scan_offer(edit cores, rest, Offer { ..offer, handoff }, effort)
    if scanned.verdict is not :fits { return false }
    if scanned.covers_shorter { return true }
  }

  false
}

// Scans the offer's core with its first piece.
//
// A shorter piece can only have more work due at a checkpoint that falls within one of this piece's
// turns, and it then catches up at its next. So counting those twice bounds all of their tests.
fn scan_offer(edit cores: Bins, rest: Rest, offer: Offer, effort: Size) -> Scanned {
  claim cores.cores == old cores.cores
  claim if result.verdict is :overloaded(some(span)) { span >= 0 }
  claim if result.verdict is :fits {
    bins.can_take(cores.cores, offer.core, rest.urgent_load(offer.handoff))
  }

  piece = rest.urgent_load(offer.handoff)
  horizon = cores.cores[offer.core].horizon(piece) else return Scanned { verdict: :undecided }
  if cores.is_known_to_run_out(offer.core, piece, horizon, effort) {
    return Scanned { verdict: :undecided }
  }

  core = cores.cores[offer.core]
  var shorter_effort = 2 * max_windows
  verdict = demand.scan(core.loads, piece, horizon, effort, span => {
    shorter_effort += 1 + Int(span % piece.period < piece.cost)
  })

  // On an all but empty core, rounding could give a shorter piece a more distant horizon.
  Scanned {
    verdict,
    covers_shorter: verdict is :fits and shorter_effort <= effort and core.share >= piece.period,
  }
}

// Returns the core's next hope, given a span that this one's first piece overloads.
fn lowered(edit cores: Bins, rest: Rest, hope: Offer, span: Int) -> Offer {
  proved require span >= 0
  claim cores.cores == old cores.cores

  piece = rest.urgent_load(hope.handoff)
  worst = cores.learn(hope.core, piece, span)
  Offer { ..hope, handoff: shortened(piece, cores.cores[hope.core], worst) }
}

// Bounds a first piece, given a longer one that overloads a span. It has to fit as many jobs by the
// core's last deadline in that span, or else by the last job's own.
fn shortened(piece: Load, core: Core, span: Int) -> Int {
  proved require span >= 0

  pinch = Pinch.within(core, span)
  jobs = (span + piece.period - piece.deadline) / piece.period
  by_own_deadline = if jobs > 1 { piece.period - pinch.due.ceil_div(jobs - 1) } else { 0 }
  max((pinch.span - pinch.due) / jobs, by_own_deadline)
}

fn probe(cores: Bins, rest: Rest, handoff: Int) -> Probe {
  cores.sieve.probe(rest.urgent_load(handoff))
}
