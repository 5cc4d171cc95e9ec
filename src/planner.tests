import ./plain { load }

const effort = 10_000

fn names_by_core(found: Plan) -> List<Text> {
  found.pieces_by_core().map(pieces => pieces.map(piece => piece.name).join(" "))
}

test "the densest task goes first, on the first core that can take it" {
  tasks = plain.tasks([load(3, 10, 10), load(5, 10, 10), load(7, 10, 10), load(5, 10, 10)])
  expect names_by_core(plan(tasks, 2, effort)) == ["c a", "b d"]
}

test "cores that aren't needed stay idle, however many there are" {
  tasks = plain.tasks([load(1, 2, 2), load(1, 2, 2)])
  expect names_by_core(plan(tasks, Int.max_value(), effort)) == ["a b"]
  expect names_by_core(plan([], 1, effort)).is_empty()
}

test "a task that has no room is named" {
  tasks = plain.tasks([load(6, 10, 10), load(7, 10, 10)])
  expect plan(tasks, 1, effort) fails NoPlan { task: Task { name: "a", .. }, is_undecided: false }
}

test "a core whose test is undecided is passed over" {
  tasks = plain.tasks([load(5, 9, 10), load(6, 12, 12)])
  expect names_by_core(plan(tasks, 2, effort)) == ["a b"]
  expect names_by_core(plan(tasks, 2, 1)) == ["a", "b"]
  expect plan(tasks, 1, 1) fails NoPlan { is_undecided: true, .. }
}

test "a plan keeps the rules" (seed: u64) {
  given = plain.crowded_workload(seed)
  found = plan(given.tasks, given.cores, effort) catch e {
    expect not e.is_undecided
    return
  }

  cores = found.pieces_by_core()
  expect cores.size <= given.cores
  expect cores.all(pieces => plain.passes(pieces.map(piece => piece.load)))
  for task in given.tasks {
    own = cores.flat_map(pieces => pieces.filter(piece => piece.name == task.name))
    expect own.size == 1 and own[0].load == task.load
  }
}
