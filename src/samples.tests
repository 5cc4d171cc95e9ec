// Makes and draws the loads, cores, workloads and layouts that the tests use.
import random
import ./bins { Bins }
import ./demand { Core, Load, Margin }
import ./layout { Layout }
import ./names { Name, Names }
import ./pieces { Piece }
import ./pins { Pins }
import ./plain_planner
import ./plans { Plan, Whole }
import ./workload { Task, Workload }

// Every period that's generated divides this.
pub const hyperperiod = 120
const periods = [4, 5, 6, 8, 10, 12, 15, 20, 24, 30, 40]

pub fn load(cost: Int, deadline: Int, period: Int) -> Load { Load { cost, deadline, period } }

// Makes a small load from any three bytes. Half of the loads are due at the end of their period.
pub fn small_load(seed: (u8, u8, u8)) -> Load {
  period = periods[Int(seed.0) % periods.size]
  deadline = if seed.1 % 2 == 0 { period } else { 1 + Int(seed.1) / 2 % period }
  Load { cost: 1 + Int(seed.2) % deadline, deadline, period }
}

// Names the tasks a, b, c and so on, and then t26, t27 and so on.
pub fn named(cores: Int, loads: [Load], migration: Int = 0) -> Workload {
  var all = Names.new()
  listed = List.filled_by(loads.size, i => {
    spelling = if i < 26 { "{Char(u8('a' + i))}" } else { "t{i}" }
    Task { name: all.add(spelling), load: loads[i], migration }
  })

  Workload { cores, tasks: listed, pins: Pins.new(), names: all }
}

pub fn tasks(loads: [Load], migration: Int = 0) -> List<Task> { named(1, loads, migration).tasks }

// Spells the name of one of the first 26 tasks.
pub fn letter(name: Name) -> Text { named(1, [load(1, 1, 1); 26]).names.text(name) }

// Makes large tasks that nearly fill the cores, since those are the ones that get split.
pub fn crowded_workload(seed: u64) -> Workload {
  var rng = random.new(seed), loads = List<Load>()
  cores = rng.between(1, 6)
  var room = cores * hyperperiod * rng.between(80, 100) / 100
  for _ in 0..16 {
    period = periods[rng.below(periods.size)]
    cost = period * rng.between(35, 75) / 100
    deadline = if rng.chance(0.25) { rng.between(cost, period) } else { period }
    work = cost * hyperperiod / period
    if work <= room {
      loads.push(Load { cost, deadline, period })
      room -= work
    }
  }

  named(cores, loads, rng.below(3))
}

// Leaves a sliver of each core, and has a few tasks that would need several of those.
pub fn slivered_workload(seed: u64) -> Workload {
  var rng = random.new(seed), loads = List<Load>()
  cores = rng.between(3, 8)
  for index in 0..cores + rng.between(1, 2) {
    period = [30, 40, 60, 60][rng.below(4)]
    cost = period * (if index < cores { rng.between(78, 90) } else { rng.between(25, 60) }) / 100
    deadline = if rng.chance(0.15) { rng.between(cost, period) } else { period }
    loads.push(Load { cost, deadline, period })
  }

  named(cores, loads, rng.below(3))
}

// Pins some of the tasks to any cores, whether or not they fit there, and may add a few cores.
pub fn with_pins(take given: Workload, edit rng: random.Rng) -> Workload {
  if rng.chance(0.3) { given.cores += rng.below(20) }
  share = [0.05, 0.2, 0.4, 1.0][rng.below(4)]
  for position in 0..given.tasks.size {
    if rng.chance(share) { given.pins.set(position, rng.below(given.cores)) }
  }

  given
}

// Makes a load with the given share of a core, in millionths. Its period is from 1 to 1,000 times
// `shortest`, and half of the loads are due early.
pub fn unrelated_load(edit rng: random.Rng, shortest: Int, millionths: Int) -> Load {
  period =
    (F64(shortest) * 1000.0.pow(rng.float())).to_int(1, demand.max_ticks) else panic("too long")
  cost = max(Int(i128(period) * millionths / 1_000_000), 1)
  load(
    cost,
    if rng.chance(0.5) { rng.between((cost + period) / 2, period) } else { period },
    period,
  )
}

// Makes about `per_core` tasks for each core, which fill the cores to nearly `percent`.
pub fn unrelated_workload(
  edit rng: random.Rng,
  cores: Int,
  per_core: Int,
  percent: Int,
  shortest: Int,
) -> Workload {
  var loads = List<Load>(), room = cores * percent * 10_000
  loop {
    share = rng.between(400_000, 2_000_000) / per_core
    if share > room { return named(cores, loads, shortest / 50) }
    loads.push(unrelated_load(edit rng, shortest, share))
    room -= share
  }
}

pub fn laid_out(given: Workload) -> Layout? {
  found = plain_planner.plan(given.tasks, given.cores, 2000, 8, given.pins) catch _ { return none }
  Layout.new(given, found)
}

// Has a nearly full task on each of cores 1 and 4, and nothing on the other four cores.
pub fn layout_with_gaps() -> Layout {
  given = named(6, [load(999, 1000, 1000), load(1900, 2000, 2000)])
  whole: List<Whole> = [Whole { task: 0, core: 4 }, Whole { task: 1, core: 1 }]
  Layout.new(given, Plan { core_count: 6, whole, splits: [] })
}

pub fn pieces_by_core(plan: Layout) -> List<List<Piece>> {
  List.filled_by(plan.core_count(), core => plan.pieces_on(core))
}

const odd_names: List<Text> = [
  "",
  "",
  "",
  "",
  "caméra",
  "雷達雷達雷達",
  "e\u{301}",
  "a_name_that_is_longer_than_most_names_are",
]

// Plans a crowded or a slivered workload, with its times scaled up, and some names that are long or
// aren't ASCII. Some have a task that's pinned beyond cores that get nothing.
pub fn any_layout(
  seed: u64,
  scales: [Int] = [1, 7, 1001, 10_000_000, 25_000_000_000_000_000],
) -> Layout? {
  var rng = random.new(seed), given = crowded_workload(seed)
  scale = scales[rng.below(scales.size)]
  if rng.chance(0.3) and scale <= demand.max_ticks / hyperperiod { given = slivered_workload(seed) }
  given.names = Names.new()
  for index, edit task in given.tasks {
    task.name = given.names.add("{odd_names[rng.below(1 + Int(seed % 8))]}{index}")
    task.load = load(task.load.cost * scale, task.load.deadline * scale, task.load.period * scale)
    task.migration *= scale
  }

  if rng.chance(0.3) and not given.tasks.is_empty() {
    given.cores += rng.between(2, 40)
    given.pins.set(0, given.cores - rng.between(1, 2))
  }

  laid_out(given)
}

// The loads have to pass together.
pub fn one_core(loads: [Load]) -> Bins {
  var bins = Bins.new(1, demand.max_ticks)
  for each_load in loads { bins.add(0, each_load) }
  bins
}

pub fn margin_with(core: Core, extra: Load) -> Margin { core.margin_with(extra, extra.share()) }
pub fn horizon_with(core: Core, extra: Load) -> Int { margin_with(core, extra).horizon() }
