// Lists every run in the timeline, with the exact times that a chart is too coarse to show.
import ./names { Names }
import ./pieces { Piece }
import ./simulation { Run, Simulation, Time }

data Upcoming { core: Size, run: Run }

// The runs of all cores are merged in order of their starts. Only one for each core is in memory.
pub fn write<E>(all: Names, cores: [List<Piece>], until: Time, print: fn([u8]) fails E) {
  var simulations = List<Simulation>(), queue = Heap<Upcoming>()
  for core, on_core in cores {
    simulations.push(Simulation.new(on_core, until))
    if simulations[core].next() is some(run) { queue.push(Upcoming { core, run }, starts_first) }
  }

  width = max("start".size, "{until}".size)
  print("{"start".pad_start(width)}  {"end".pad_start(width)}  core  activity\n")
  while queue.pop(starts_first) is some(Upcoming { core, run }) {
    times = "{right(run.start, width)}  {right(run.end, width)}  {right(core, "core".size)}"
    print("{times}  {cores[core][run.piece].label(all)}, job {run.job}: {run.activity.name}\n")
    if simulations[core].next() is some(later) {
      queue.push(Upcoming { core, run: later }, starts_first)
    }
  }
}

fn starts_first(a: Upcoming, b: Upcoming) -> Bool { (a.run.start, a.core) < (b.run.start, b.core) }

fn right(number: Int, width: Int) -> Text { "{number}".pad_start(width) }
