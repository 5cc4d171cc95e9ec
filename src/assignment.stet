// Describes a plan, or why there isn't one.
import unicode
import ./demand { Load }
import ./planner { NoPlan, Plan }
import ./workload { Workload }

pub fn describe(given: Workload, plan: Plan) -> Text {
  var text = "{summary(given)}.\n"
  cores = plan.pieces_by_core()
  var rows: List<List<Text>> = [["core", "task", "cost", "deadline", "period", "load"]]
  for core, pieces in cores {
    for piece in pieces {
      load = piece.load
      rows.push([
        "{core}",
        piece.name,
        "{load.cost}",
        "{load.deadline}",
        "{load.period}",
        percent([load]),
      ])
    }

    rows.push(["{core}", "(in all)", "", "", "", percent(pieces.map(piece => piece.load))])
  }

  if not cores.is_empty() {
    text.add("\n")
    text.add(unicode.format_table(rows, [:right, :left, :right, :right, :right, :right]))
  }

  idle = given.cores - cores.size
  if idle > 0 {
    text.add("\n{idle.with_noun("core is", "cores are")} not needed.\n")
  }

  text
}

pub fn explain(given: Workload, failure: NoPlan) -> Text {
  name = failure.task.name
  if failure.is_undecided {
    "gave up: a demand test for {name} was undecided, and a larger --effort may settle it"
  } else {
    "no plan found: there's no room for {name} ({summary(given)})"
  }
}

fn summary(given: Workload) -> Text {
  tasks = given.tasks.size.with_noun("task", "tasks")
  total = percent(given.tasks.map(task => task.load))
  "{tasks} with a load of {total} on {given.cores.with_noun("core", "cores")}"
}

// This is only for show. No decision rests on a float.
fn percent(loads: [Load]) -> Text {
  var share = 0.0
  for load in loads { share += F64(load.cost) / F64(load.period) }
  "{(100.0 * share).to_fixed(1)}%"
}
