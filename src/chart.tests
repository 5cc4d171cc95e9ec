import unicode
import ./names { Names }
import ./samples { load }
import ./simulation { Run }

// Returns what `print` would print.
fn draw(plan: Layout, until: Time) -> Text {
  scale = Scale.covering(until)
  widths = Widths.measure(plan)
  parts = plan.parts(3).map(part => scale.rows(plan, part, widths))
  totals = totals_table(parts.flat_map(part => part.1), until, widths)
  scale.heading(widths) + (parts.flat_map(part => part.0) + totals).utf8_lossy()
}

fn crowded(unit: Int) -> Layout {
  loads = [7, 6, 6].map(cost => load(cost * unit, 10 * unit, 10 * unit))
  samples.laid_out(samples.named(2, loads, unit)) else panic("they fit")
}

test "a coarse step shows work and migration that fill only part of it" {
  expect draw(crowded(7), 75) == """
    Timeline from 0 to 75, in steps of 2 (# work, + some work, m some migration)

    core  task           0    10   20   30   40   50   60   70
       0  a              ########################+..........###
       0  c (remainder)  ........................mmmm#######...
       1  b              ..............#####################...
       1  c (first)      ##############.....................###

    core  work  migration  idle
       0    68          7     0
       1    75          0     0

    """
}

test "the longest timeline has labels that don't collide, and exact totals" {
  lines =
    draw(crowded(max_ticks / 10), max_ticks).lines().map(line => line.words().list().join(" "))
  expect lines[2] == "core task 0 100000000000000000 500000000000000000 900000000000000000"
  expect lines[9] == "0 900000000000000000 100000000000000000 0"
}

test "the steps cover the time, and fit the width" (until: Time) {
  if until == 0 { return }
  scale = Scale.covering(until)
  expect (scale.steps - 1) * scale.ticks < until <= scale.steps * scale.ticks
  expect max_width / 2 < scale.steps * scale.zoom <= max_width
}

test "by default it shows the longest period, up to 100 of the shortest" {
  expect default_length(samples.tasks([load(1, 4, 4), load(1, 50, 50)])) == 50
  expect default_length(samples.tasks([load(1, 4, 4), load(1, 500, 500)])) == 400
  expect default_length(samples.tasks([load(1, 1, max_ticks)])) == max_ticks
  expect default_length([]) == 0
}

// The plain version adds up the ticks that each piece spends in each step.
data Cell { work: Int = 0, migration: Int = 0 }

fn plain_draw(all: Names, cores: [List<Piece>], until: Time) -> Text {
  scale = Scale.covering(until)
  var rows: List<List<Text>> = [["core", "task", scale.axis()]]
  var totals: List<List<Text>> = [["core", "work", "migration", "idle"]]
  for core, on_core in cores {
    if on_core.is_empty() { continue }
    var cells = List.filled(on_core.size, List.filled(scale.steps, Cell {}))
    for run in Simulation.new(on_core, until) { scale.record(run, edit cells[run.piece]) }
    for index, piece in on_core {
      rows.push(["{core}", piece.label(all), scale.bar(cells[index])])
    }

    work = cells.sum(row => row.sum(cell => cell.work))
    migration = cells.sum(row => row.sum(cell => cell.migration))
    totals.push(["{core}", "{work}", "{migration}", "{until - work - migration}"])
  }

  legend = if scale.ticks == 1 {
    "# work, m migration"
  } else {
    "# work, + some work, m some migration"
  }

  "Timeline from 0 to {until}, in steps of {scale.ticks} ({legend})\n\n"
    + "{unicode.format_table(rows, [:right])}\n"
    + unicode.format_table(totals, [:right, :right, :right, :right])
}

fn Scale.record(self, run: Run, edit cells: [Cell]) {
  for step in run.start / @ticks..run.end.ceil_div(@ticks) {
    overlap = min(run.end, (step + 1) * @ticks) - max(run.start, step * @ticks)
    match run.activity {
      :work => cells[step].work += overlap
      :migration => cells[step].migration += overlap
    }
  }
}

fn Scale.bar(self, cells: [Cell]) -> Text {
  var bar = ""
  for step, cell in cells {
    length = min(@ticks, @until - step * @ticks)
    bar.add(symbol(cell.migration > 0, cell.work == length, cell.work > 0).repeat(@zoom))
  }

  bar
}

table symbol(has_migration: Bool, is_all_work: Bool, has_work: Bool) -> Str {
  true | _    | _    => "m"
  _    | true | _    => "#"
  _    | _    | true => "+"
  _    | _    | _    => "."
}

test "it draws what the plain version does" (seed: u64, length: u16) {
  plan = samples.any_layout(seed) else return
  period = plan.given.tasks.first()?.load.period else return
  eighths = if length % 2 == 0 { length % 100 } else { length % 6000 }
  until = Int(min(i128(period) * eighths / 8 + 1, max_ticks))
  expect draw(plan, until) == plain_draw(plan.given.names, samples.pieces_by_core(plan), until)
}

test "steps that are skipped show a core that's always busy with one task" {
  plan = samples.laid_out(samples.named(2, [load(7, 7, 7), load(6, 7, 7)])) else panic("they fit")
  until = each(6000, 5901, 5913, 5914)
  expect draw(plan, until) == plain_draw(plan.given.names, samples.pieces_by_core(plan), until)
}

test "the longest timeline is drawn for cores that are never idle" {
  lines = draw(crowded(1), max_ticks - 1).lines().map(line => line.words().list().join(" "))
  expect lines[9] == "0 899999999999999999 100000000000000000 0"
  expect lines[10] == "1 999999999999999999 0 0"
}

test "a core that runs nothing has no rows, and doesn't widen the column of idle time" {
  expect draw(samples.layout_with_gaps(), 10_000) == """
    Timeline from 0 to 10000, in steps of 200 (# work, + some work, m some migration)

    core  task  0    1000 2000 3000 4000 5000 6000 7000 8000 9000
       1  b     #########+#########+#########+#########+#########+
       4  a     ####+####+####+####+####+####+####+####+####+####+

    core  work  migration  idle
       1  9500          0   500
       4  9990          0    10

    """
}
