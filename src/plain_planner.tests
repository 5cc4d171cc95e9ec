// A slow planner that follows the same rules as the real one, with pins, both orders and longer
// splits, but takes no shortcuts. It asks the proved demand test about every core.
import big { Integer }
import ./demand { Core, Load }
import ./pieces { Rest, Split }
import ./pins { Pins }
import ./planner { TooMuchLoad }
import ./plans { NoPlan, Plan, Whole }
import ./workload { Task }

const first_split_effort = 2000

// A hopeful search takes an undecided test as a yes.
type Search { effort: Size, is_hopeful: Bool = false }
data Offer { core: Size, handoff: Int }

pub fn is_too_much(tasks: [Task], available: Int) -> Bool {
  var work = Integer.from_int(0), time = Integer.from_int(1)
  for task in tasks {
    work = work.mul_int(task.load.period).add(time.mul_int(task.load.cost))
    time = time.mul_int(task.load.period)
  }

  work.compare(time.mul_int(available)) > 0
}

pub fn plan(
  tasks: [Task],
  available: Int,
  effort: Size,
  most_pieces: Int = 2,
  pins: Pins = Pins.new(),
) -> Plan {
  if is_too_much(tasks, available) { fail TooMuchLoad {} }
  densest_first = tasks.sorted_indexes((a, b) => is_denser(a.load, b.load))
  longest_first = tasks.sorted_indexes((a, b) => {
    a.load.period > b.load.period or (a.load.period == b.load.period and is_denser(a.load, b.load))
  })

  var refusals = List<NoPlan>()
  for limit in 2..=most_pieces {
    for order in [densest_first, longest_first] {
      return try_plan(tasks, pins, order, available, effort, limit) catch stuck {
        refusals.push(stuck)
        continue
      }
    }
  }

  fail refusals.first_where(stuck => stuck.is_undecided) else refusals[refusals.size - 2]
}

fn is_denser(a: Load, b: Load) -> Bool { i128(a.cost) * b.deadline > i128(b.cost) * a.deadline }

fn try_plan(
  tasks: [Task],
  pins: Pins,
  order: [Int],
  available: Int,
  effort: Size,
  limit: Int,
) -> Plan {
  var cores = List.filled(available, Core.new())
  var whole = List<Whole>(), leftovers = List<Task>(), splits = List<Split>()
  var core_count = min(available, tasks.size)
  for position, task in tasks {
    core = pins.core_of(position) else continue
    verdict = cores[core].verdict_on(task.load, effort)
    if verdict is not :fits {
      fail NoPlan { task, pin: core, is_undecided: verdict is :undecided }
    }

    cores[core].add(task.load)
    whole.push(Whole { task: position, core })
    core_count = max(core_count, core + 1)
  }

  for position in order {
    task = tasks[position]
    if pins.core_of(position) is not none { continue }
    search = Search { effort }
    if search.first_fit(cores, task.load) is some(core) {
      cores[core].add(task.load)
      whole.push(Whole { task: position, core })
    } else if cores.any(core => core.verdict_on(task.load, effort) is :undecided) {
      fail NoPlan { task, is_undecided: true }
    } else {
      leftovers.push(task)
    }
  }

  for task in leftovers {
    split = find_split(cores, task, effort, limit)
    for piece in split.pieces { cores[piece.core].add(piece.load) }
    splits.push(split)
  }

  Plan { core_count, whole, splits }
}

fn find_split(cores: [Core], task: Task, effort: Size, limit: Int) -> Split {
  whole = Rest.new(task, limit)
  var search = Search { effort: min(first_split_effort, effort) }
  loop {
    hopeful = Search { ..search, is_hopeful: true }
    var is_undecided = false
    for rest in search.stages(cores, whole) {
      if is_undecided and search.effort < effort { break }
      if search.split(cores, rest) is some(split) { return split }
      if hopeful.split(cores, rest) is not none { is_undecided = true }
    }

    is_undecided = is_undecided or hopeful.may_split(cores, whole)
    if not is_undecided or search.effort == effort { fail NoPlan { task, is_undecided } }
    search = Search { effort: min(8 * search.effort, effort) }
  }
}

// The task, and what's left of it after each longest urgent piece, while two more are allowed.
fn Search.stages(self, cores: [Core], whole: Rest) -> List<Rest> {
  var all: List<Rest> = [whole]
  for _ in 3..=whole.limit {
    rest = all[all.size - 1]
    offer = @two_longest_offers(cores, rest)[0]
    if offer.handoff == 0 or not rest.can_split() { break }
    all.push(rest.after(offer.core, offer.handoff))
  }

  all
}

// Whether the rest could be split, even by passing over one core that isn't shown to be the best.
fn Search.may_split(self, cores: [Core], rest: Rest, spared: Size? = none) -> Bool {
  if @split(cores, rest) is not none { return true }
  offer = @two_longest_offers(cores, rest, spared)[0]
  if offer.handoff == 0 or not rest.may_split_twice() { return false }
  if spared is none and @may_split(cores, rest, offer.core) { return true }
  if spared is some(core) {
    to_win = if core < offer.core { offer.handoff } else { offer.handoff + 1 }
    if rest.can_hand_off(to_win)
        and Search { effort: @effort }.fits(cores[core], rest.urgent_load(to_win)) {
      return false
    }
  }

  @may_split(cores, rest.after(offer.core, offer.handoff), spared)
}

pub fn split_at_effort(cores: [Core], rest: Rest, effort: Size) -> Split? {
  Search { effort }.split(cores, rest)
}

fn Search.split(self, cores: [Core], rest: Rest) -> Split? {
  if not rest.can_split() { return none }
  for offer in @two_longest_offers(cores, rest) {
    if offer.handoff == 0 { break }
    remainder = rest.after(offer.core, offer.handoff)
    if @first_fit(cores, remainder.load, excluded: remainder.cores()) is some(core) {
      return remainder.finish(core)
    }
  }

  none
}

fn Search.two_longest_offers(self, cores: [Core], rest: Rest, spared: Size? = none) -> [Offer; 2] {
  var best = Offer { core: 0, handoff: 0 }, second = best
  for index, core in cores {
    if rest.cores().has(index) or spared == index { continue }
    at_least = max(second.handoff, rest.migration()) + 1
    handoff = @longest_first_piece(core, rest, at_least) else continue
    offer = Offer { core: index, handoff }
    if handoff > best.handoff { (best, second) = (offer, best) } else { second = offer }
  }

  [best, second]
}

fn Search.longest_first_piece(self, core: Core, rest: Rest, at_least: Int) -> Int? {
  var fitting = at_least, too_long: Int = rest.load.cost
  if fitting >= too_long or not @fits(core, rest.urgent_load(fitting)) { return none }
  while too_long - fitting > 1 {
    middle = fitting + (too_long - fitting) / 2
    if @fits(core, rest.urgent_load(middle)) { fitting = middle } else { too_long = middle }
  }

  fitting
}

fn Search.first_fit(self, cores: [Core], load: Load, excluded: [Size] = []) -> Size? {
  for index, core in cores {
    if not excluded.has(index) and @fits(core, load) { return index }
  }

  none
}

fn Search.fits(self, core: Core, load: Load) -> Bool {
  verdict = core.verdict_on(load, @effort)
  verdict is :fits or (@is_hopeful and verdict is :undecided)
}
