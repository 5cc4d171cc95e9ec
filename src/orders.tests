import ./samples { load }

test "densities that round to the same number are still put in order" {
  n = demand.max_ticks
  tasks =
    samples.tasks([load(n - 2, n - 1, n), load(n - 1, n, n), load(n - 2, n - 1, n), load(1, 1, 1)])
  expect densest_first(tasks) == [3, 1, 0, 2]
}

test "the second order is by period, then by density, and then as in the file" {
  tasks = samples.tasks([
    load(9, 10, 10),
    load(2, 20, 20),
    load(1, 5, 20),
    load(1, 10, 20),
    load(1, 30, 30),
  ])
  expect Order.longest_period_first.positions(tasks) == [4, 2, 1, 3, 0]
}
