// Describes a plan, or why there isn't one.
import ./columns { add_number, add_spaces }
import ./demand { Load }
import ./layout { Cores, Layout }
import ./names { Names }
import ./output
import ./pieces { Split }
import ./plans { NoPlan }
import ./workload { Workload }

const rows_per_part = 500
const total_label = "(in all)"

// Each width from `offset` on includes the two spaces before its column.
data Widths { core: Int, task: Int, offset: Int, cost: Int, deadline: Int, period: Int, load: Int }

pub fn print(plan: Layout) {
  var text = "{summary(plan.given)}, {plan.splits.size} split.\n"
  if plan.core_count() > 0 {
    widths = Widths.measure(plan)
    output.print("{text}\n{widths.heading()}\n")
    _ = output.print_parts(plan.parts(rows_per_part), part => (widths.rows(plan, part), ()))
    text.clear()
  }

  if not plan.splits.is_empty() { text.add("\n") }
  for split in plan.splits { text.add("{handoff(plan.given.names, split)}\n") }

  idle = plan.given.cores - plan.used_core_count()
  if idle > 0 {
    text.add("\n{idle.with_noun("core is", "cores are")} not needed.\n")
  }

  output.print(text)
}

fn Widths.measure(plan: Layout) -> Widths {
  var offset = 0, cost = 0, deadline = 0, period = 0, tenths = 0
  for core in 0..plan.core_count() {
    var total = 0.0
    for piece in plan.pieces_on(core) {
      offset = max(offset, piece.offset)
      cost = max(cost, piece.load.cost)
      deadline = max(deadline, piece.load.deadline)
      period = max(period, piece.load.period)
      total += share(piece.load)
    }

    tenths = max(tenths, columns.tenths(100.0 * total))
  }

  Widths {
    core: plan.core_width(),
    task: max(plan.label_width, total_label.size),
    offset: 2 + columns.width("offset", offset),
    cost: 2 + columns.width("cost", cost),
    deadline: 2 + columns.width("deadline", deadline),
    period: 2 + columns.width("period", period),
    load: 2 + columns.digit_count(tenths / 10) + ".0%".size,
  }
}

fn Widths.heading(self) -> Text {
  "{"core".pad_start(@core)}  {"task".pad_end(@task)}{"offset".pad_start(@offset)}"
    + "{"cost".pad_start(@cost)}{"deadline".pad_start(@deadline)}{"period".pad_start(@period)}"
    + "load".pad_start(@load)
}

fn Widths.rows(self, plan: Layout, part: Cores) -> List<u8> {
  var text = List<u8>()
  text.reserve_exact((part.row_count + part.end - part.first) * (@heading().size + 1))
  for core in part.first..part.end {
    if not plan.is_used(core) { continue }
    var total = 0.0
    for piece in plan.pieces_on(core) {
      add_number(edit text, core, @core)
      add_spaces(edit text, 2)
      plan.add_label(edit text, piece, @task)
      add_number(edit text, piece.offset, @offset)
      add_number(edit text, piece.load.cost, @cost)
      add_number(edit text, piece.load.deadline, @deadline)
      add_number(edit text, piece.load.period, @period)
      @end_row(edit text, share(piece.load))
      total += share(piece.load)
    }

    add_number(edit text, core, @core)
    add_spaces(edit text, 2)
    text.extend(total_label)
    add_spaces(edit text, @task - total_label.size + @offset + @cost + @deadline + @period)
    @end_row(edit text, total)
  }

  text
}

inline fn Widths.end_row(self, edit text: List<u8>, load: F64) {
  tenths = columns.tenths(100.0 * load)
  add_number(edit text, tenths / 10, @load - ".0%".size)
  text.extend(['.', u8('0' + tenths % 10), '%', '\n'])
}

fn handoff(all: Names, split: Split) -> Text {
  first = split.pieces[0]
  var text = "{all.text(split.task.name)} runs for {first.load.cost} on core {first.core}"
  for piece in split.pieces[1..] {
    work = piece.load.cost - piece.migration
    text.add(", then moves to core {piece.core}")
    text.add(" for {piece.migration} of migration and {work} more of work")
  }

  text + "."
}

pub fn explain(given: Workload, failure: NoPlan) -> Text {
  name = given.names.text(failure.task.name)
  if failure.is_undecided {
    "gave up: a demand test for {name} was undecided, and a larger --effort may settle it"
  } else if failure.pin is some(core) {
    "no plan found: there's no room for {name}, which is pinned to core {core} ({summary(given)})"
  } else {
    "no plan found: there's no room for {name}, whole or split ({summary(given)})"
  }
}

pub fn explain_load(given: Workload) -> Text {
  "no plan found: the tasks need more time than the cores have ({summary(given)})"
}

fn summary(given: Workload) -> Text {
  tasks = given.tasks.size.with_noun("task", "tasks")
  var total = 0.0
  for task in given.tasks { total += share(task.load) }
  "{tasks} with a load of {(100.0 * total).to_fixed(1)}% on {given.cores.with_noun("core", "cores")}"
}

// This is only for show. No decision rests on a float.
fn share(load: Load) -> F64 { F64(load.cost) / F64(load.period) }
