import random
import ./lockstep { Runs }
import ./names { Names }
import ./pieces { Piece }
import ./run_slices { Cursor, TimeSlice }
import ./samples

data Upcoming { core: Size, run: Run }

// The runs of all cores are merged in order of their starts. Only one for each core is in memory.
fn plain_write<E>(all: Names, cores: [List<Piece>], until: Time, write: fn([u8]) fails E) {
  var simulations = List<Simulation>(), queue = Heap<Upcoming>()
  for core, on_core in cores {
    simulations.push(Simulation.new(on_core, until))
    if simulations[core].next() is some(run) { queue.push(Upcoming { core, run }, starts_first) }
  }

  width = max("start".size, "{until}".size)
  core_width = max("core".size, "{cores.size - 1}".size)
  while queue.pop(starts_first) is some(Upcoming { core, run }) {
    times = "{right(run.start, width)}  {right(run.end, width)}  {right(core, core_width)}"
    write("{times}  {cores[core][run.piece].label(all)}, job {run.job}: {run.activity.name}\n")
    if simulations[core].next() is some(later) {
      queue.push(Upcoming { core, run: later }, starts_first)
    }
  }
}

fn starts_first(a: Upcoming, b: Upcoming) -> Bool { (a.run.start, a.core) < (b.run.start, b.core) }

fn right(number: Int, width: Int) -> Text { "{number}".pad_start(width) }

fn expect_plain_lines(plan: Layout, until: Time, jobs: Size) {
  var expected = List<u8>(), merged = List<u8>(), sliced = List<u8>()
  plain_write(plan.given.names, samples.pieces_by_core(plan), until, text => expected.extend(text))
  width = columns.width("start", until)
  merge(plan, until, width, text => merged.extend(text))
  expect merged.utf8_lossy() == expected.utf8_lossy()
  if not run_slices.can_cover(plan, until) { return }

  lines = Lines.new(plan, width)
  var slices = Slices.new(plan, until, jobs)
  while slices.next() is some(slice) { sliced.extend(lines.render(slice)) }
  expect sliced.utf8_lossy() == expected.utf8_lossy()
}

test "both ways list what the plain version does" (seed: u64, length: u8, jobs: u8) {
  plan = samples.any_layout(seed, [1, 1001, 200_003, 2_000_003, 8_000_009, 1 << 50]) else return
  period = plan.given.tasks.first()?.load.period else return
  expect_plain_lines(plan, period * (length % 64) / 8 + 1, jobs)
}

test "the smallest slices don't go tick by tick" {
  plan = samples.laid_out(samples.named(1, [samples.load(5, 100_000_000, 100_000_000)]))
    else panic("it fits")
  expect_plain_lines(plan, 300_000_000, 0)
}

test "crowded cores are merged with many others" {
  var rng = random.new(1)
  heavy = List.filled_by(20, _ => samples.unrelated_load(edit rng, 100, 999_999))
  light = List.filled_by(50, _ => samples.unrelated_load(edit rng, 100, 30_000))
  plan = samples.laid_out(samples.named(30, heavy + light)) else panic("they fit")
  expect_plain_lines(plan, 5000, 200)
}

test "numbers of every length are spelled" {
  plan = samples.laid_out(samples.named(1, [samples.load(1, 1, 1)])) else panic("it fits")
  number = u32(10.pow(each(0..=9)) - each(0, 1))
  cursors: List<Cursor> = [Cursor { at: 0, stride: 1 }]
  runs: List<Runs> = [Runs { ends: [2 * number; 16], jobs: [number; 16], labels: [0; 16] }]
  slice = TimeSlice { limit: number + 1, keys: [u64(number) << 32], runs, cursors }
  width = columns.width("start", 2 * number)
  expect Lines.new(plan, width).render(slice).utf8_lossy()
    == "{right(number, width)}  {right(2 * number, width)}     0  a, job {number}: work\n"
}

test "both ways agree on either side of the longest timeline that slices can cover" {
  unit = each(10_000_019, 100_000_007)
  loads = [7, 6, 6].map(cost => samples.load(cost * unit, 10 * unit, 10 * unit))
  plan = samples.laid_out(samples.named(2, loads, unit)) else panic("they fit")
  longest = (1 << 31) - 2 - 20 * unit
  for until in [longest - 1, longest, longest + 1, (1 << 31) - 1, 1 << 31, (1 << 32) + 1] {
    expect run_slices.can_cover(plan, until) == (until <= longest)
    for jobs in [1, jobs_per_slice] { expect_plain_lines(plan, until, jobs) }
  }
}

test "a job may end with the longest sliced timeline, and the next be due just before 2^31" {
  period = ((1 << 31) - 2) / each(3, 7, 151)
  plan = samples.laid_out(samples.named(2, [
    samples.load(period, period, period),
    samples.load(1, period, period),
  ])) else panic("they fit")
  for beyond in -1..=2 {
    until = (1 << 31) - 2 - 2 * period + beyond
    expect run_slices.can_cover(plan, until) == (beyond <= 0)
    expect_plain_lines(plan, until, 3)
  }
}

test "a core's runs are the same in a small team, a large one or alone, however many teams there are" {
  (per_core, count) = (each(3, 4, 7, 8), each(16, 17))
  period = 200_000_000
  loads =
    List.filled_by(per_core * count, k => samples.load(period / per_core - 200, period - k, period))
  plan = samples.laid_out(samples.named(count, loads)) else panic("they fit")
  expect samples.pieces_by_core(plan).all(on_core => on_core.size == per_core)
  expect_plain_lines(plan, (1 << 31) - 2 - 2 * period, 100)
}

test "cores keep their numbers when an earlier one runs nothing" {
  expect_plain_lines(samples.layout_with_gaps(), 10_000, each(1, jobs_per_slice))
}
