import unicode
import ./pieces { Piece }
import ./plain

fn plain_table(all: Names, cores: [List<Piece>]) -> Text {
  var rows: List<List<Text>> = [["core", "task", "offset", "cost", "deadline", "period", "load"]]
  for core, on_core in cores {
    for piece in on_core {
      Load { cost, deadline, period } = piece.load
      share = percent([piece.load])
      rows.push([
        "{core}",
        piece.label(all),
        "{piece.offset}",
        "{cost}",
        "{deadline}",
        "{period}",
        share,
      ])
    }

    rows.push(["{core}", "(in all)", "", "", "", "", percent(on_core.map(piece => piece.load))])
  }

  unicode.format_table(rows, [:right, :left, :right, :right, :right, :right, :right])
}

fn percent(loads: [Load]) -> Text {
  var total = 0.0
  for load in loads { total += F64(load.cost) / F64(load.period) }
  "{(100.0 * total).to_fixed(1)}%"
}

test "the table is the one that the library would lay out" (seed: u64) {
  plan = plain.any_layout(seed) else return
  widths = Widths.measure(plan)
  rows = plan.parts(3).flat_map(part => widths.rows(plan, part))
  expect "{widths.heading()}\n{rows.utf8_lossy()}"
    == plain_table(plan.given.names, plain.pieces_by_core(plan))
}
