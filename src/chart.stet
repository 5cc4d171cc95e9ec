// Draws the simulated timeline, with a row for each piece.
import ./columns { add_number, add_spaces }
import ./demand { max_ticks }
import ./layout { Cores, Layout }
import ./output
import ./pieces { Piece }
import ./simulation { Activity, Run, Simulation, Time, Totals }
import ./timeline { can_run, received, running }
import ./workload { Task }

part proofs/chart

const rows_per_part = 200
const max_width = 60

// Each step covers `ticks` ticks, or less if it's the last, and is drawn `zoom` characters wide.
type Scale { until: Time, ticks: Int, steps: Size, zoom: Size }
  claim @ticks >= 1, (@steps - 1) * @ticks < @until <= @steps * @ticks

// The steps in which a piece did each thing, with a bit for each step.
data Steps { work: u64 = 0, migration: u64 = 0, only_work: u64 = 0 }

data Widths { core: Int, task: Int }
data CoreTotals { core: Size, spent: Totals }

// Each of a byte's bits, moved to a byte of its own.
const spread_bits: List<u64> = List.filled_by(256, bits => {
  var spread: u64 = 0
  for k in 0..8 { spread |= u64((bits >> k) & 1) << (8 * k) }
  spread
})

// Returns enough time for one job of every task, unless that would bury the most frequent one.
pub fn default_length(tasks: [Task]) -> Time {
  var shortest = max_ticks, longest = 0
  for task in tasks {
    shortest = min(shortest, task.load.period)
    longest = max(longest, task.load.period)
  }

  Int(min(i128(longest), 100 * i128(shortest)))
}

pub fn print(plan: Layout, until: Time) {
  require until > 0

  scale = Scale.covering(until)
  widths = Widths.measure(plan)
  output.print(scale.heading(widths))
  totals = output.print_parts(plan.parts(rows_per_part), part => scale.rows(plan, part, widths))
  output.print(totals_table(totals.flatten(), until, widths))
}

fn Widths.measure(plan: Layout) -> Widths {
  Widths { core: plan.core_width(), task: max(plan.label_width, "task".size) }
}

fn Scale.heading(self, widths: Widths) -> Text {
  legend = if @ticks == 1 { "# work, m migration" } else { "# work, + some work, m some migration" }
  "Timeline from 0 to {@until}, in steps of {@ticks} ({legend})\n\n"
    + "{"core".pad_start(widths.core)}  {"task".pad_end(widths.task)}  {@axis()}\n"
}

// Returns the cores' rows, and their totals.
fn Scale.rows(self, plan: Layout, part: Cores, widths: Widths) -> (List<u8>, List<CoreTotals>) {
  var text = List<u8>(), all_totals = List<CoreTotals>()
  text.reserve_exact(part.row_count * (widths.core + widths.task + max_width + 8))
  for core in part.first..part.end {
    if not plan.is_used(core) { continue }
    pieces = plan.pieces_on(core)
    (steps, totals) = @simulate(pieces)
    all_totals.push(CoreTotals { core, spent: totals })
    for index, piece in pieces {
      add_number(edit text, core, widths.core)
      add_spaces(edit text, 2)
      plan.add_label(edit text, piece, widths.task + 2)
      @add_bar(edit text, steps[index])
      text.push('\n')
    }
  }

  (text, all_totals)
}

fn totals_table(totals: [CoreTotals], until: Time, widths: Widths) -> List<u8> {
  var work = "work".size, migration = "migration".size, idle = "idle".size
  for CoreTotals { spent, .. } in totals {
    work = max(work, columns.digit_count(spent.work))
    migration = max(migration, columns.digit_count(spent.migration))
    idle = max(idle, columns.digit_count(until - spent.work - spent.migration))
  }

  var text = List<u8>()
  text.reserve_exact((totals.size + 2) * (widths.core + work + migration + idle + 7))
  text.extend("\n{"core".pad_start(widths.core)}  {"work".pad_start(work)}")
  text.extend("  {"migration".pad_start(migration)}  {"idle".pad_start(idle)}\n")
  for CoreTotals { core, spent } in totals {
    add_number(edit text, core, widths.core)
    add_number(edit text, spent.work, work + 2)
    add_number(edit text, spent.migration, migration + 2)
    add_number(edit text, until - spent.work - spent.migration, idle + 2)
    text.push('\n')
  }

  text
}

// A step is 1, 2 or 5 times a power of ten, so that the axis has round numbers.
fn Scale.covering(until: Time) -> Scale {
  require until > 0

  var power = 1
  loop {
    for ticks in [power, 2 * power, 5 * power] {
      steps = until.ceil_div(ticks)
      if steps <= max_width {
        return Scale { until, ticks, steps, zoom: max_width / steps }
      }
    }

    power *= 10
  }
}

// Labels every fifth step at its left edge, if there's room after the label before.
fn Scale.axis(self) -> Text {
  var axis = "0"
  for step in 5..@steps by 5 {
    if axis.size < step * @zoom { axis = "{axis.pad_end(step * @zoom)}{step * @ticks}" }
  }

  axis
}

// A step that covers a whole turn of every piece has some work from each, and a migration from each
// that pays an overhead, as a middle piece or a remainder may. If the steps are that long, the
// simulation can jump ahead to near the end.
fn Scale.evident_until(self, pieces: [Piece]) -> Time {
  claim result <= @until, every piece in pieces { @are_long_until(piece, result) }

  enough = pieces.map(piece => piece.load.period + piece.load.deadline).max() else 0
  last_step = (@steps - 1) * @ticks
  if @ticks < enough { 0 } else if @until - last_step < enough { last_step } else { @until }
}

fn Scale.simulate(self, pieces: [Piece]) -> (List<Steps>, Totals) {
  proved require can_run(pieces)

  // The steps in which each piece works or migrates, and the totals, are the whole timeline's, even
  // if the simulation jumps.
  claim @marks_all(result.0, pieces, @until), result.1.are_of(pieces, @until)

  skipped = @evident_until(pieces)
  evident: u64 = if skipped > 0 { @steps_between(0, skipped) } else { 0 }
  var steps = pieces.map(piece => Steps {
    work: evident,
    migration: if piece.migration > 0 { evident } else { 0 },
  })

  prove every index, own in steps {
    @marks(own.work, pieces, index, :work, skipped)
      and @marks(own.migration, pieces, index, :migration, skipped)
  } by {
    skipped_steps_are_marked(self, evident, pieces, index, :migration, skipped)
  }

  // These are the steps that have idle time, or are known to be mixed in some other way.
  var mixed: u64 = if pieces[0].load.cost < pieces[0].load.period { evident } else { 0 }
  var now: Int = simulation.quiet_time(pieces, skipped), core = Simulation.new(pieces, @until, now)
  proof idle_time_is_marked(self, steps, pieces, skipped, now)
  while core.next() is some(run) {
    if run.start > now { mixed |= @steps_between(now, run.start) }
    @mark(edit steps, run, core.pieces)
    now = run.end
  }

  if @until > now { mixed |= @steps_between(now, @until) }
  proof idle_time_is_marked(self, steps, pieces, now, @until)
  mark_only_work(edit steps, mixed)
  (steps, core.totals())
}

inline fn Scale.mark(self, edit steps: [Steps], run: Run, all: ProofOnly<List<Piece>>) {
  proved require @marks_all(steps, all, run.start),
    run.is_in(all),
    0 <= run.start < run.end <= @until
  claim @marks_all(steps, all, run.end)

  added = @steps_between(run.start, run.end)
  match run.activity {
    :work => steps[run.piece].work |= added
    :migration => steps[run.piece].migration |= added
  }

  prove every index, own in steps {
    @marks(own.work, all, index, :work, run.end)
      and @marks(own.migration, all, index, :migration, run.end)
  } by {
    run_is_marked(self, (old steps)[index].work, all, index, :work, run, added)
    run_is_marked(self, (old steps)[index].migration, all, index, :migration, run, added)
  }
}

// A step is all one piece's work if nothing else happened in it.
inline fn mark_only_work(edit steps: [Steps], known_mixed: u64) {
  claim every index, own in steps {
    own.work == (old steps)[index].work and own.migration == (old steps)[index].migration
  }

  var mixed = known_mixed, used: u64 = 0
  for piece in steps {
    mixed |= (used & piece.work) | piece.migration
    used |= piece.work
  }

  for edit piece in steps { piece.only_work = piece.work & ~mixed }
}

inline fn Scale.steps_between(self, start: Int, end: Int) -> u64 {
  proved require 0 <= start < end
  claim @are_between(result, start, end)

  (first, last) = (start / @ticks, (end - 1) / @ticks)
  (u64(2) << last) - (u64(1) << first)
}

// Makes eight symbols at a time. Each starts as a dot, and is turned into the one that applies.
fn Scale.add_bar(self, edit text: List<u8>, steps: Steps) {
  start = text.size
  for first in 0..@steps by 8 {
    some_work = spread(steps.work & ~steps.only_work & ~steps.migration, first) * ('.' ^ '+')
    only_work = spread(steps.only_work, first) * ('.' ^ '#')
    migration = spread(steps.migration, first) * ('.' ^ 'm')
    text.put_le64((spread(0xff, 0) * '.') ^ some_work ^ only_work ^ migration)
  }

  text.truncate(start + @steps)
  if @zoom == 1 { return }
  text.grow_to(start + @steps * @zoom, 0)
  for at in reverse 0..@steps * @zoom { text[start + at] = text[start + at / @zoom] }
}

fn spread(bits: u64, first: Int) -> u64 { spread_bits[u8.wrap(bits >> first)] }
