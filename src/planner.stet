// Decides which core runs each task. It packs whole tasks first, and then splits the leftovers.
import ./demand { Core, Load }
import ./pieces { Piece, Split, Whole }
import ./workload { CoreCount, Task }

const first_split_effort = 2000

// Every core from `core_count` on is idle.
pub data Plan { core_count: Size, whole: List<Whole>, splits: List<Split> }

// There's no room for the task, or else a demand test that might have found some was undecided.
pub data NoPlan { task: Task, is_undecided: Bool }

// A search for room for one task. It passes over a core whose test is undecided, and remembers
// that.
type Search { effort: Size, is_undecided: Bool = false }

// A core, and the longest first piece that it can take.
data Offer { core: Size, handoff: Int }

// No demand test looks at more than `effort` checkpoints.
pub fn plan(tasks: [Task], available: CoreCount, effort: Size) -> Plan {
  // An empty core can take any task, so more cores than tasks are never needed.
  var cores = List.filled(min(available, tasks.size), Core.new())
  (whole, leftovers) = pack_whole(edit cores, densest_first(tasks), effort)
  splits = pack_split(edit cores, leftovers, effort)
  Plan { core_count: cores.size, whole, splits }
}

// The tasks that need the most of the time before their deadlines are the hardest to place.
fn densest_first(tasks: [Task]) -> List<Task> {
  var ordered = copy tasks
  ordered.sort_with((a, b) => {
    i128(a.load.cost) * b.load.deadline > i128(b.load.cost) * a.load.deadline
  })

  ordered
}

// Returns the tasks that were placed, and those that no core can take.
fn pack_whole(edit cores: [Core], tasks: [Task], effort: Size) -> (List<Whole>, List<Task>) {
  var whole = List<Whole>(), leftovers = List<Task>()
  for task in tasks {
    var search = Search { effort }
    if search.first_fit(cores, task.load) is some(core) {
      cores[core].add(task.load)
      whole.push(Whole { task, core })
    } else if search.is_undecided {
      // Some core may be able to take it whole, so it mustn't be split.
      fail NoPlan { task, is_undecided: true }
    } else {
      leftovers.push(task)
    }
  }

  (whole, leftovers)
}

fn pack_split(edit cores: [Core], leftovers: [Task], effort: Size) -> List<Split> {
  var splits = List<Split>()
  for task in leftovers {
    split = find_split(cores, task, effort)
    cores[split.first.core].add(split.first.load)
    cores[split.remainder.core].add(split.remainder.load)
    splits.push(split)
  }

  splits
}

// The last few ticks of a first piece bring its core so close to full that they take nearly all of
// the time to test, and they seldom matter. So the effort is only raised while there's no split.
fn find_split(cores: [Core], task: Task, effort: Size) -> Split {
  var search = Search { effort: min(first_split_effort, effort) }
  loop {
    if search.split(cores, task) is some(split) { return split }
    if not search.is_undecided or search.effort == effort {
      fail NoPlan { task, is_undecided: search.is_undecided }
    }

    search = Search { effort: min(8 * search.effort, effort) }
  }
}

// A core that can take a remainder can also take what a longer first piece leaves. So if any pair
// of cores will do, the longest offer does, unless its own core is the one that's needed for the
// remainder. In that case the second longest does.
fn Search.split(edit self, cores: [Core], task: Task) -> Split? {
  if not pieces.can_split(task) { return none }
  for offer in @two_longest_offers(cores, task) {
    if offer.handoff == 0 { break }
    remainder = pieces.remainder_load(task, offer.handoff)
    if @first_fit(cores, remainder, excluded: offer.core) is some(core) {
      return Split.new(task, offer.handoff, offer.core, core)
    }
  }

  none
}

// An offer that's missing has a handoff of 0.
fn Search.two_longest_offers(edit self, cores: [Core], task: Task) -> [Offer; 2] {
  var best = Offer { core: 0, handoff: 0 }, second = best
  for index, core in cores {
    handoff = @longest_first_piece(core, task, second.handoff + 1) else continue
    offer = Offer { core: index, handoff }
    if handoff > best.handoff { (best, second) = (offer, best) } else { second = offer }
  }

  [best, second]
}

// A core that can take a first piece can take any shorter one, so this is a binary search.
fn Search.longest_first_piece(edit self, core: Core, task: Task, at_least: Int) -> Int? {
  var fitting = at_least, too_long: Int = task.load.cost
  if fitting >= too_long or not @fits(core, pieces.first_load(task, fitting)) { return none }
  while too_long - fitting > 1 {
    middle = fitting + (too_long - fitting) / 2
    if @fits(core, pieces.first_load(task, middle)) { fitting = middle } else { too_long = middle }
  }

  fitting
}

fn Search.first_fit(edit self, cores: [Core], load: Load, excluded: Size? = none) -> Size? {
  for index, core in cores {
    if excluded != index and @fits(core, load) { return index }
  }

  none
}

fn Search.fits(edit self, core: Core, load: Load) -> Bool {
  verdict = core.verdict_on(load, @effort)
  if verdict is :undecided { @is_undecided = true }
  verdict is :fits
}

// Lists what each core runs, as far as the last core that runs anything.
pub fn Plan.pieces_by_core(self) -> List<List<Piece>> {
  var cores = List.filled(@core_count, List<Piece>())
  for placed in @whole { cores[placed.core].push(placed.piece()) }
  for split in @splits {
    cores[split.first.core].push(split.first)
    cores[split.remainder.core].push(split.remainder)
  }

  while cores.last() is some(last) and last.is_empty() { cores.pop() }
  cores
}
