// Draws the simulated timeline, with a row for each piece.
import unicode
import ./demand { max_ticks }
import ./names { Names }
import ./pieces { Piece }
import ./simulation { Run, Simulation, Time }
import ./workload { Task }

const max_width = 60

// Each step covers `ticks` ticks, or less if it's the last, and is drawn `zoom` characters wide.
data Scale { until: Time, ticks: Int, steps: Size, zoom: Size }

// The ticks that a piece spent in one step.
data Cell { work: Int = 0, migration: Int = 0 }

// Returns enough time for one job of every task, unless that would bury the most frequent one.
pub fn default_length(tasks: [Task]) -> Time {
  periods = tasks.map(task => task.load.period)
  (some(shortest), some(longest)) = (periods.min(), periods.max()) else return 0
  Int(min(i128(longest), 100 * i128(shortest)))
}

pub fn draw(all: Names, cores: [List<Piece>], until: Time) -> Text {
  require until > 0

  scale = Scale.covering(until)
  var rows: List<List<Text>> = [["core", "task", scale.axis()]]
  var totals: List<List<Text>> = [["core", "work", "migration", "idle"]]
  for core, on_core in cores {
    var cells = List.filled(on_core.size, List.filled(scale.steps, Cell {}))
    for run in Simulation.new(on_core, until) { scale.record(run, edit cells[run.piece]) }
    for index, piece in on_core {
      rows.push(["{core}", piece.label(all), scale.bar(cells[index])])
    }

    work = cells.sum(row => row.sum(cell => cell.work))
    migration = cells.sum(row => row.sum(cell => cell.migration))
    totals.push(["{core}", "{work}", "{migration}", "{until - work - migration}"])
  }

  legend = if scale.ticks == 1 {
    "# work, m migration"
  } else {
    "# work, + some work, m some migration"
  }

  "Timeline from 0 to {until}, in steps of {scale.ticks} ({legend})\n\n"
    + "{unicode.format_table(rows, [:right])}\n"
    + unicode.format_table(totals, [:right, :right, :right, :right])
}

// A step is 1, 2 or 5 times a power of ten, so that the axis has round numbers.
fn Scale.covering(until: Time) -> Scale {
  require until > 0

  var power = 1
  loop {
    for ticks in [power, 2 * power, 5 * power] {
      steps = until.ceil_div(ticks)
      if steps <= max_width {
        return Scale { until, ticks, steps, zoom: max_width / steps }
      }
    }

    power *= 10
  }
}

// Labels every fifth step at its left edge, if there's room after the label before.
fn Scale.axis(self) -> Text {
  var axis = "0"
  for step in 5..@steps by 5 {
    if axis.size < step * @zoom { axis = "{axis.pad_end(step * @zoom)}{step * @ticks}" }
  }

  axis
}

fn Scale.record(self, run: Run, edit cells: [Cell]) {
  for step in run.start / @ticks..run.end.ceil_div(@ticks) {
    overlap = min(run.end, (step + 1) * @ticks) - max(run.start, step * @ticks)
    match run.activity {
      :work => cells[step].work += overlap
      :migration => cells[step].migration += overlap
    }
  }
}

fn Scale.bar(self, cells: [Cell]) -> Text {
  var bar = ""
  for step, cell in cells {
    length = min(@ticks, @until - step * @ticks)
    bar.add(symbol(cell.migration > 0, cell.work == length, cell.work > 0).repeat(@zoom))
  }

  bar
}

table symbol(has_migration: Bool, is_all_work: Bool, has_work: Bool) -> Str {
  true | _    | _    => "m"
  _    | true | _    => "#"
  _    | _    | true => "+"
  _    | _    | _    => "."
}
