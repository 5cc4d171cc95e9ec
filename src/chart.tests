import ./plain { load }

const letters = plain.named(1, [load(1, 1, 1); 3]).names

fn crowded(unit: Int) -> List<List<Piece>> {
  loads = [7, 6, 6].map(cost => load(cost * unit, 10 * unit, 10 * unit))
  plain.pieces_by_core(plain.laid_out(plain.named(2, loads, unit)) else panic("they fit"))
}

test "a coarse step shows work and migration that fill only part of it" {
  expect draw(letters, crowded(7), 75) == """
    Timeline from 0 to 75, in steps of 2 (# work, + some work, m some migration)

    core  task           0    10   20   30   40   50   60   70
       0  a              ########################+..........###
       0  c (remainder)  ........................mmmm#######...
       1  b              ..............#####################...
       1  c (first)      ##############.....................###

    core  work  migration  idle
       0    68          7     0
       1    75          0     0

    """
}

test "the longest timeline has labels that don't collide, and exact totals" {
  lines = draw(letters, crowded(max_ticks / 10), max_ticks)
    .lines()
    .map(line => line.words().list().join(" "))
  expect lines[2] == "core task 0 100000000000000000 500000000000000000 900000000000000000"
  expect lines[9] == "0 900000000000000000 100000000000000000 0"
}

test "the steps cover the time, and fit the width" (until: Time) {
  if until == 0 { return }
  scale = Scale.covering(until)
  expect (scale.steps - 1) * scale.ticks < until <= scale.steps * scale.ticks
  expect max_width / 2 < scale.steps * scale.zoom <= max_width
}

test "by default it shows the longest period, up to 100 of the shortest" {
  expect default_length(plain.tasks([load(1, 4, 4), load(1, 50, 50)])) == 50
  expect default_length(plain.tasks([load(1, 4, 4), load(1, 500, 500)])) == 400
  expect default_length(plain.tasks([load(1, 1, max_ticks)])) == max_ticks
  expect default_length([]) == 0
}
