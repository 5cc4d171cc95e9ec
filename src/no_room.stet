// Tells a task that has no room, even in pieces, from one that more effort might place.
//
// The search for a split takes an undecided test as a no. This takes it as a yes, and sees whether
// that would be enough.
import ./bins { Bins }
import ./demand { Core, passes }
import ./pieces { PieceLimit, Rest, Split }

spec fn takes_first(core: Core, rest: Rest, handoff: Int) -> Bool {
  rest.can_hand_off(handoff) and passes(core.loads + [rest.urgent_load(handoff)])
}

spec fn takes_remainder(core: Core, rest: Rest, handoff: Int) -> Bool {
  rest.can_split()
    and rest.can_hand_off(handoff)
    and passes(core.loads + [rest.remainder_load(handoff)])
}

// With some handoff, one core passes with the first piece and another with the remainder. Neither
// has a piece of the task already.
pub spec fn can_share(cores: [Core], rest: Rest) -> Bool {
  any handoff in 1..rest.load.cost {
    any from in 0..cores.size {
      any to in 0..cores.size {
        from != to
          and not rest.is_on(from)
          and not rest.is_on(to)
          and takes_first(cores[from], rest, handoff)
          and takes_remainder(cores[to], rest, handoff)
      }
    }
  }
}

// So if the cores can't share a task, no split of it in two fits, however it was made.
pub proof fn covers_every_split_in_two(cores: [Core], split: Split, limit: PieceLimit) {
  require split.pieces.size == 2
  require every piece in split.pieces { bins.can_take(cores, piece.core, piece.load) }
  claim can_share(cores, Rest.new(split.task, limit))

  spec rest = Rest.new(split.task, limit)
  spec handoff = split.pieces[0].load.cost

  // The split's own handoff and cores are the ones that would do.
  prove takes_first(cores[split.pieces[0].core], rest, handoff)
  prove takes_remainder(cores[split.pieces[1].core], rest, handoff)
}

// Whether there's no room for two more pieces.
pub fn is_certain(edit cores: Bins, rest: Rest, effort: Size) -> Bool {
  claim cores.cores == old cores.cores
  claim if result { not can_share(cores.cores, rest) }

  if not rest.can_split() { return true }

  bounds = Bounds.new(edit cores, rest, effort)
  for index in 0..cores.cores.size {
    invariant every earlier in 0..index {
      rest.is_on(earlier) or needs_more_than(cores.cores[earlier], rest, bounds.besides(earlier))
    }

    handoff = bounds.besides(index)
    if handoff < rest.shortest_piece() or rest.is_on(index) { continue }
    if not is_too_early(edit cores, index, rest, handoff, effort) { return false }
  }

  true
}

// Whether there's still no room after one or more urgent pieces, each the longest that isn't ruled
// out. Like the search, this never takes one back.
//
// But if a core's piece turned out shorter, the search might leave that core for the remainder. So
// each core that gets a piece is also `spared` in turn, for as long as another could be chosen.
pub fn is_certain_in_more_pieces(
  edit cores: Bins,
  take rest: Rest,
  effort: Size,
  spared: Size? = none,
) -> Bool {
  claim cores.cores == old cores.cores

  while rest.may_split_twice() {
    bounds = Bounds.new(edit cores, rest, effort, spared)
    if bounds.longest < rest.shortest_piece() { break }
    if spared is some(core) {
      to_win = bounds.longest + Int(bounds.roomiest < core)
      if to_win < rest.load.cost
          and cores.examine(core, cores.sieve.probe(rest.urgent_load(to_win)), effort) is :fits {
        break
      }
    } else if not is_certain_in_more_pieces(edit cores, copy rest, effort, bounds.roomiest) {
      return false
    }

    rest = rest.after(bounds.roomiest, bounds.longest)
    if not is_certain(edit cores, rest, effort) { return false }
  }

  true
}

// No first piece is longer than `longest` on the roomiest core, or than `second` on any other.
data Bounds { roomiest: Size, longest: Int, second: Int }

fn Bounds.new(edit cores: Bins, rest: Rest, effort: Size, skipped: Size? = none) -> Bounds {
  proved require rest.can_split()
  claim cores.cores == old cores.cores
  claim rest.migration() <= result.second <= result.longest < rest.load.cost
  claim if skipped is none { result.hold_for(cores.cores, rest) }

  var bounds = Bounds { roomiest: 0, longest: rest.migration(), second: rest.migration() }
  for index in 0..cores.cores.size {
    invariant rest.migration() <= bounds.second <= bounds.longest < rest.load.cost

    if rest.is_on(index) or skipped == index { continue }
    bound = first_piece_bound(edit cores, index, rest, bounds.second, effort)
    if bound > bounds.longest {
      bounds = Bounds { roomiest: index, longest: bound, second: bounds.longest }
    } else {
      bounds.second = bound
    }
  }

  bounds
}

// The bound for all of the other cores.
fn Bounds.besides(self, core: Int) -> Int {
  if core == @roomiest { @second } else { @longest }
}

spec fn Bounds.hold_for(self, cores: [Core], rest: Rest) -> Bool {
  every index, core in cores {
    rest.is_on(index)
      or takes_at_most(core, rest, if index == @roomiest { @longest } else { @second })
  }
}

spec fn takes_at_most(core: Core, rest: Rest, bound: Int) -> Bool {
  every handoff in bound + 1..rest.load.cost { not takes_first(core, rest, handoff) }
}

spec fn needs_more_than(core: Core, rest: Rest, bound: Int) -> Bool {
  every handoff in 1..=bound { not takes_remainder(core, rest, handoff) }
}

// It doesn't look for a bound below `at_least`.
fn first_piece_bound(
  edit cores: Bins,
  index: Size,
  rest: Rest,
  at_least: Int,
  effort: Size,
) -> Int {
  proved require index < cores.cores.size, 0 <= at_least < rest.load.cost
  spec core = old cores.cores[index]
  claim cores.cores == old cores.cores
  claim at_least <= result < rest.load.cost, takes_at_most(core, rest, result)

  var possible = at_least, too_long: Int = rest.load.cost
  while too_long - possible > 1 {
    // Only an overload lowers `too_long`, so an undecided test never loses a piece that fits.
    invariant at_least <= possible < too_long <= rest.load.cost
    invariant takes_at_most(core, rest, too_long - 1)

    // Most cores can't take even one more tick.
    middle = if possible == at_least { possible + 1 } else { possible + (too_long - possible) / 2 }
    if is_too_late(edit cores, index, rest, middle, effort) {
      too_long = middle
    } else {
      possible = middle
    }
  }

  possible
}

// Whether the handoff's first piece is shown to overload the core.
fn is_too_late(edit cores: Bins, index: Size, rest: Rest, handoff: Int, effort: Size) -> Bool {
  proved require index < cores.cores.size, 1 <= handoff < rest.load.cost
  spec core = old cores.cores[index]
  claim cores.cores == old cores.cores
  claim if result { takes_at_most(core, rest, handoff - 1) }

  piece = rest.urgent_load(handoff)
  prove every later in handoff..rest.load.cost {
    if takes_first(core, rest, later) { passes(core.loads + [piece]) }
  } by {
    demand.trimmed_load_fits(core.loads, rest.urgent_load(later), piece)
  }

  cores.is_overloaded(index, piece, effort)
}

// Whether the handoff's remainder is shown to overload the core.
fn is_too_early(edit cores: Bins, index: Size, rest: Rest, handoff: Int, effort: Size) -> Bool {
  proved require index < cores.cores.size, rest.can_split(), 1 <= handoff < rest.load.cost
  spec core = old cores.cores[index]
  claim cores.cores == old cores.cores
  claim if result { needs_more_than(core, rest, handoff) }

  piece = rest.remainder_load(handoff)
  prove every earlier in 1..=handoff {
    if takes_remainder(core, rest, earlier) { passes(core.loads + [piece]) }
  } by {
    demand.trimmed_load_fits(core.loads, rest.remainder_load(earlier), piece)
  }

  cores.is_overloaded(index, piece, effort)
}
