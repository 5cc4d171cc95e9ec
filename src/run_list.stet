// Lists every run in the timeline, with the exact times that a chart is too coarse to show.
import cores
import ./columns { add_number }
import ./layout { Layout }
import ./output
import ./run_lines { Lines }
import ./run_slices { Slices }
import ./simulation { Simulation, Time }
import ./tournament { Tournament }

const jobs_per_slice = 2500
const bytes_per_write = 64 * 1024

// The runs are in order of their starts, and then of their cores.
pub fn print(plan: Layout, until: Time) {
  width = columns.width("start", until)
  output.print("{"start".pad_start(width)}  {"end".pad_start(width)}  core  activity\n")
  if not run_slices.can_cover(plan, until) {
    return merge(plan, until, width, text => output.print(text))
  }

  lines = Lines.new(plan, width)
  var slices = Slices.new(plan, until, max(jobs_per_slice, plan.core_count()))
  if slices.count() == 1 and slices.next() is some(only) { return output.print(lines.render(only)) }

  // One thread at a time simulates a slice. It then sorts and spells that while others go on.
  _ = cores.fold_stream(
    slices,
    Slices.next,
    :in_order,
    (),
    (take slice) => lines.render(slice),
    (edit _nothing, take text) => output.print(text),
  )
}

// This is slower than going by slices, but takes any times. Only one run for each core is in
// memory.
fn merge<E>(plan: Layout, until: Time, width: Int, write: fn([u8]) fails E) {
  pieces = List.filled_by(plan.core_count(), core => plan.pieces_on(core))
  var simulations = pieces.map(on_core => Simulation.new(on_core, until))
  var upcoming = List.filled_by(pieces.size, core => simulations[core].next())
  var starts = Tournament.new(pieces.size, until), text = List<u8>()
  for core, run in upcoming { starts.set(core, run?.start else starts.forever) }

  while starts.earliest() < starts.forever {
    core = starts.winner()
    run = upcoming[core] else panic("a core with no run starts at forever")
    add_number(edit text, run.start, width)
    add_number(edit text, run.end, width + 2)
    run_lines.add_caption(edit text, plan, pieces[core][run.piece])
    text.extend_number(run.job, 10)
    text.extend(if run.activity is :work { ": work\n" } else { ": migration\n" })
    if text.size >= bytes_per_write {
      write(text)
      text.clear()
    }

    upcoming[core] = simulations[core].next()
    starts.set(core, upcoming[core]?.start else starts.forever)
  }

  write(text)
}
