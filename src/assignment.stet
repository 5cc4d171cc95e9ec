// Describes a plan, or why there isn't one.
import unicode
import ./demand { Load }
import ./names { Names }
import ./pieces { Piece, Split }
import ./planner { NoPlan, Plan }
import ./workload { Workload }

pub fn describe(given: Workload, plan: Plan) -> Text {
  var text = "{summary(given)}, {plan.splits.size} split.\n"
  cores = plan.pieces_by_core(given.tasks)
  if not cores.is_empty() { text.add("\n{piece_table(given.names, cores)}") }
  if not plan.splits.is_empty() { text.add("\n") }
  for split in plan.splits { text.add("{handoff(given.names, split)}\n") }

  idle = given.cores - cores.size
  if idle > 0 {
    text.add("\n{idle.with_noun("core is", "cores are")} not needed.\n")
  }

  text
}

fn piece_table(all: Names, cores: [List<Piece>]) -> Text {
  var rows: List<List<Text>> = [["core", "task", "offset", "cost", "deadline", "period", "load"]]
  for core, on_core in cores {
    for piece in on_core {
      Load { cost, deadline, period } = piece.load
      share = percent([piece.load])
      rows.push([
        "{core}",
        piece.label(all),
        "{piece.offset}",
        "{cost}",
        "{deadline}",
        "{period}",
        share,
      ])
    }

    rows.push(["{core}", "(in all)", "", "", "", "", percent(on_core.map(piece => piece.load))])
  }

  unicode.format_table(rows, [:right, :left, :right, :right, :right, :right, :right])
}

fn handoff(all: Names, split: Split) -> Text {
  first = split.first
  remainder = split.remainder
  work_left = remainder.load.cost - remainder.migration
  "{all.text(split.task.name)} runs for {first.load.cost} on core {first.core}, then moves to core "
    + "{remainder.core} for {remainder.migration} of migration and {work_left} more of work."
}

pub fn explain(given: Workload, failure: NoPlan) -> Text {
  name = given.names.text(failure.task.name)
  if failure.is_undecided {
    "gave up: a demand test for {name} was undecided, and a larger --effort may settle it"
  } else {
    "no plan found: there's no room for {name}, whole or split ({summary(given)})"
  }
}

fn summary(given: Workload) -> Text {
  tasks = given.tasks.size.with_noun("task", "tasks")
  total = percent(given.tasks.map(task => task.load))
  "{tasks} with a load of {total} on {given.cores.with_noun("core", "cores")}"
}

// This is only for show. No decision rests on a float.
fn percent(loads: [Load]) -> Text {
  var share = 0.0
  for load in loads { share += F64(load.cost) / F64(load.period) }
  "{(100.0 * share).to_fixed(1)}%"
}
