import unicode
import ./pieces { Piece }
import ./samples

fn plain_table(all: Names, cores: [List<Piece>]) -> Text {
  var rows: List<List<Text>> = [["core", "task", "offset", "cost", "deadline", "period", "load"]]
  for core, on_core in cores {
    if on_core.is_empty() { continue }
    for piece in on_core {
      Load { cost, deadline, period } = piece.load
      share = percent([piece.load])
      rows.push([
        "{core}",
        piece.label(all),
        "{piece.offset}",
        "{cost}",
        "{deadline}",
        "{period}",
        share,
      ])
    }

    rows.push(["{core}", "(in all)", "", "", "", "", percent(on_core.map(piece => piece.load))])
  }

  unicode.format_table(rows, [:right, :left, :right, :right, :right, :right, :right])
}

fn percent(loads: [Load]) -> Text {
  var total = 0.0
  for load in loads { total += F64(load.cost) / F64(load.period) }
  "{(100.0 * total).to_fixed(1)}%"
}

test "the table is the one that the library would lay out" (seed: u64) {
  plan = samples.any_layout(seed) else return
  widths = Widths.measure(plan)
  rows = plan.parts(3).flat_map(part => widths.rows(plan, part))
  expect "{widths.heading()}\n{rows.utf8_lossy()}"
    == plain_table(plan.given.names, samples.pieces_by_core(plan))
}

test "a task in the most pieces has a label for each, and a clause for each move" {
  given = samples.named(16, [samples.load(16, 100, 100)], migration: 2)
  var rest = pieces.Rest.new(given.tasks[0], pieces.max_pieces)
  for core in 0..15 { rest = rest.after(core, rest.shortest_piece()) }
  plan = Layout.new(given, plans.Plan { core_count: 16, whole: [], splits: [rest.finish(15)] })

  cores = samples.pieces_by_core(plan)
  middle = List.filled_by(14, k => "a (piece {k + 2})")
  expect cores.map(on_core => on_core[0].label(given.names)).join(", ")
    == "a (first), {middle.join(", ")}, a (remainder)"
  expect cores[14][0].offset == 40 and cores[14][0].load == samples.load(3, 3, 100)
  expect cores[15][0].offset == 43 and cores[15][0].load == samples.load(3, 57, 100)

  moves =
    List.filled_by(15, k => "then moves to core {k + 1} for 2 of migration and 1 more of work")
  expect handoff(given.names, plan.splits[0]) == "a runs for 1 on core 0, {moves.join(", ")}."

  widths = Widths.measure(plan)
  rows = plan.parts(3).flat_map(part => widths.rows(plan, part))
  expect "{widths.heading()}\n{rows.utf8_lossy()}" == plain_table(given.names, cores)
}

test "a core that runs nothing has no rows, and isn't counted as used" {
  plan = samples.layout_with_gaps()
  widths = Widths.measure(plan)
  rows = plan.parts(each(1, 3)).flat_map(part => widths.rows(plan, part))
  expect plan.used_core_count() == 2
  expect "{widths.heading()}\n{rows.utf8_lossy()}" == """
    core  task      offset  cost  deadline  period   load
       1  b              0  1900      2000    2000  95.0%
       1  (in all)                                  95.0%
       4  a              0   999      1000    1000  99.9%
       4  (in all)                                  99.9%

    """
}
