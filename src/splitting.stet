// Searches for a way to split a leftover, which is a task that no core can take whole.
import ./bins { Bins, can_take }
import ./demand { Core }
import ./no_room
import ./offers { Offer }
import ./pieces { Piece, PieceLimit, Rest, Split }
import ./plans { NoPlan }
import ./workload { Task }

part proofs/splitting

const first_split_effort = 2000

// A search for a split of one task. It passes over a core whose test is undecided.
type Search { effort: Size }

// How a chain of urgent pieces ended: with a split, with a rest whose split in two may or may not
// fit, or with one that has no room for two pieces and can't be given another.
type Chain = complete(Split) | undecided(Rest) | stuck

// The last few ticks of a first piece bring its core so close to full that they take nearly all of
// the time to test, and they seldom matter. So the effort is only raised while no split has been
// found, and one is still possible.
pub fn find_split(edit cores: Bins, task: Task, effort: Size, limit: PieceLimit) -> Split {
  claim cores.cores == old cores.cores
  claim if succeeds {
    result.task == task and result.pieces.size <= limit and all_fit(cores.cores, result.pieces)
  }

  // It only says that there's no room if no handoff and no pair of cores would do.
  claim if fails NoPlan { is_undecided: false, .. } {
    not no_room.can_share(cores.cores, Rest.new(task, limit))
  }

  whole = Rest.new(task, limit)
  var search = Search { effort: min(first_split_effort, effort) }
  loop {
    is_last = search.effort == effort
    match search.chain(edit cores, whole) {
      :complete(split) => return split

      // A split in two gets all of the effort before it's passed over for a longer one.
      :undecided(rest) => if is_last and search.chain_past(edit cores, rest) is some(split) {
        return split
      }
      :stuck => if no_room.is_certain_in_more_pieces(edit cores, copy whole, search.effort) {
        fail NoPlan { task, is_undecided: false }
      }
    }

    if is_last { fail NoPlan { task, is_undecided: true } }
    search.effort = min(8 * search.effort, effort)
  }
}

// Splits the rest in two. While there's sure to be no room for that, it takes off another urgent
// piece and looks again.
fn Search.chain(self, edit cores: Bins, start: Rest) -> Chain {
  claim cores.cores == old cores.cores
  claim if result is :complete(split) { completes(split, start, cores.cores) }
  claim if result is :undecided(rest) { continues(rest, start, cores.cores) }
  claim if result is :stuck { not no_room.can_share(cores.cores, start) }

  var rest = start
  loop {
    // The first pass asks about a split in two, which is all that the claim of no room needs.
    invariant rest == start or not no_room.can_share(cores.cores, start)
    invariant continues(rest, start, cores.cores)

    if @split(edit cores, rest) is some(split) { return :complete(split) }
    if not no_room.is_certain(edit cores, rest, @effort) { return :undecided(rest) }
    rest = @after_longest_piece(edit cores, rest) else return :stuck
  }
}

// Goes on with a chain that stopped at an undecided split in two, and passes over any more of them.
fn Search.chain_past(self, edit cores: Bins, start: Rest) -> Split? {
  claim cores.cores == old cores.cores
  claim if result is some(split) { completes(split, start, cores.cores) }

  var rest = start
  loop {
    invariant continues(rest, start, cores.cores)

    rest = try @after_longest_piece(edit cores, rest)
    if @split(edit cores, rest) is some(split) { return split }
  }
}

// Splits the rest in two. A core that can take a remainder can also take what a longer first piece
// leaves. So if any pair of cores will do, the longest offer does, unless its own core is the one
// that's needed for the remainder. In that case the second longest does.
fn Search.split(self, edit cores: Bins, rest: Rest) -> Split? {
  claim cores.cores == old cores.cores
  claim if result is some(found) { completes(found, rest, cores.cores) }

  if not rest.can_split() { return none }
  if offers.longest(edit cores, rest, @effort) is some(offer)
      and @complete(edit cores, rest, offer) is some(split) {
    return split
  }

  for offer in @two_longest_offers(edit cores, rest) {
    if offer.handoff > 0 and @complete(edit cores, rest, offer) is some(split) { return split }
  }

  none
}

// Looks for a core to take what the offer leaves.
fn Search.complete(self, edit cores: Bins, rest: Rest, offer: Offer) -> Split? {
  proved require offer.is_sound(cores.cores, rest)
  claim cores.cores == old cores.cores
  claim if result is some(found) { completes(found, rest, cores.cores) }

  remainder = rest.after(offer.core, offer.handoff)
  remainder.finish(try cores.first_fit(remainder.load, @effort, remainder.cores()))
}

// Gives the rest the longest urgent piece that any core is shown to take, if the limit would allow
// what's left to be split again.
fn Search.after_longest_piece(self, edit cores: Bins, take rest: Rest) -> Rest? {
  claim cores.cores == old cores.cores
  claim if result is some(next) { continues(next, old rest, cores.cores) }

  if not rest.may_split_twice() { return none }
  offer = offers.longest(edit cores, rest, @effort) else @two_longest_offers(edit cores, rest)[0]
  if offer.handoff > 0 { rest.after(offer.core, offer.handoff) } else { none }
}

fn Search.two_longest_offers(self, edit cores: Bins, rest: Rest) -> [Offer; 2] {
  claim cores.cores == old cores.cores
  claim every offer in result { offer.is_sound(cores.cores, rest) }

  var best = Offer { core: 0, handoff: 0 }, second = best, start = 0
  while start < cores.cores.size {
    at_least = max(second.handoff + 1, rest.shortest_piece())
    if at_least >= rest.load.cost { break }
    core = cores.sieve.next(cores.sieve.probe(rest.urgent_load(at_least)), start) else break
    start = core + 1
    if rest.is_on(core) { continue }
    handoff = @longest_first_piece(edit cores, core, rest, at_least) else continue
    offer = Offer { core, handoff }
    if handoff > best.handoff { (best, second) = (offer, best) } else { second = offer }
  }

  [best, second]
}

// A core that can take a first piece can take any shorter one, so this is a binary search.
fn Search.longest_first_piece(
  self,
  edit cores: Bins,
  core: Size,
  rest: Rest,
  at_least: Int,
) -> Int? {
  proved require at_least >= rest.shortest_piece(), not rest.is_on(core)
  claim cores.cores == old cores.cores
  claim if result is some(handoff) { Offer { core, handoff }.is_sound(cores.cores, rest) }

  var fitting = at_least, too_long: Int = rest.load.cost
  if not cores.is_shown_to_take(core, rest.urgent_load(fitting), @effort) { return none }
  while too_long - fitting > 1 {
    middle = fitting + (too_long - fitting) / 2
    if cores.is_shown_to_take(core, rest.urgent_load(middle), @effort) {
      fitting = middle
    } else {
      too_long = middle
    }
  }

  fitting
}
