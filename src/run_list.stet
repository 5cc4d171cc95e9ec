// Lists every run in the timeline, with the exact times that a chart is too coarse to show.
import cores
import ./columns { add_number }
import ./layout { Layout }
import ./output
import ./run_lines { Lines }
import ./run_slices { Slices }
import ./simulation { Run, Simulation, Time }
import ./tournament { Tournament }

const jobs_per_slice = 2500
const bytes_per_write = 64 * 1024

// The runs are in order of their starts, and then of their cores.
pub fn print(plan: Layout, until: Time) {
  width = columns.width("start", until)
  core = "core".pad_start(plan.core_width())
  output.print("{"start".pad_start(width)}  {"end".pad_start(width)}  {core}  activity\n")
  if not run_slices.can_cover(plan, until) {
    return merge(plan, until, width, text => output.print(text))
  }

  lines = Lines.new(plan, width)
  var slices = Slices.new(plan, until, max(jobs_per_slice, plan.core_count()))
  if slices.count() == 1 and slices.next() is some(only) { return output.print(lines.render(only)) }

  // One thread at a time simulates a slice. It then sorts and spells that while others go on.
  _ = cores.fold_stream(
    slices,
    Slices.next,
    :in_order,
    (),
    (take slice) => lines.render(slice),
    (edit _nothing, take text) => output.print(text),
  )
}

// This is slower than going by slices, but takes any times. Only one run for each core is in
// memory.
fn merge<E>(plan: Layout, until: Time, width: Int, write: fn([u8]) fails E) {
  pieces = List.filled_by(plan.core_count(), core => plan.pieces_on(core))
  var all = Merger.new(plan, until), text = List<u8>()
  while all.next() is some((core, run)) {
    add_number(edit text, run.start, width)
    add_number(edit text, run.end, width + 2)
    run_lines.add_caption(edit text, plan, pieces[core][run.piece])
    text.extend_number(run.job, 10)
    text.extend(if run.activity is :work { ": work\n" } else { ": migration\n" })
    if text.size >= bytes_per_write {
      write(text)
      text.clear()
    }
  }

  write(text)
}

// Each core's simulation, its next run, and when that starts.
type Merger { simulations: List<Simulation>, upcoming: List<Run?>, starts: Tournament }
  claim @starts.size == @simulations.size
  claim every core in @simulations { core.until < @starts.forever }

fn Merger.new(plan: Layout, until: Time) -> Merger {
  var all = Merger {
    simulations: List.filled_by(plan.core_count(), core => plan.simulate(core, until)),
    upcoming: List<Run?>.filled(plan.core_count(), none),
    starts: Tournament.new(plan.core_count(), until),
  }

  for core in 0..plan.core_count() { all.advance(core) }
  all
}

inline fn Merger.next(edit self) -> (Size, Run)? {
  if @starts.earliest() == @starts.forever { return none }
  core = @starts.winner()
  run = @upcoming[core] else panic("a core with no run starts at forever")
  @advance(core)
  (core, run)
}

inline fn Merger.advance(edit self, core: Size) {
  run = @simulations[core].next()
  @starts.set(core, run?.start else @starts.forever)
  @upcoming[core] = run
}
