import random
import ./demand { max_ticks }
import ./plain_planner
import ./samples { load }

fn exceeds_cores(loads: [Load], cores: Int) -> Bool { exceeds(samples.tasks(loads), cores) }

test "it agrees with a plain sum, within a tick of a whole number of cores" (seed: u64) {
  var rng = random.new(seed), loads = List<Load>()
  for _ in 0..rng.below(20) {
    // Each pair adds up to one core, though its periods may differ.
    period = rng.between(2, 10.pow(rng.between(1, 17)))
    cost = rng.between(1, period - 1)
    scale = rng.between(1, 3)
    loads.push(load(cost, rng.between(cost, period), period))
    loads.push(load(scale * (period - cost), scale * period, scale * period))
  }

  cores = loads.size / 2 + 1
  (long, other) = (max_ticks - rng.below(3), max_ticks - rng.below(3))
  loads.push(load(long - rng.between(1, 2), long, long))
  loads.push(load(rng.between(1, 2), other, other))
  rng.shuffle(edit loads)
  for count in max(cores - 1, 1)..=cores + 1 {
    expect exceeds_cores(loads, count) == plain_planner.is_too_much(samples.tasks(loads), count)
  }
}

test "an excess that's too small for the fixed-point shares still counts" {
  n = max_ticks
  expect exceeds_cores([load(n - 1, n, n), load(1, n - 1, n - 1)], 1)
  expect not exceeds_cores([load(n - 1, n, n), load(1, n, n)], 1)
  expect not exceeds_cores([load(n - 2, n - 1, n - 1), load(1, n, n)], 1)
}

test "the costs of one period can add up to more than 64 bits" {
  thirds = List.filled(60, load(max_ticks / 3, max_ticks - 1, max_ticks - 1))
  expect not exceeds_cores(thirds, 20)
  expect exceeds_cores(thirds + [load(1, max_ticks, max_ticks)], 20)
}

test "no tasks, early deadlines and the most cores are no excess" {
  expect not exceeds_cores([], 1)
  expect not exceeds_cores([load(1, 1, 2), load(1, 1, 2)], 1)
  expect not exceeds_cores([load(1, 1, 1)], Int.max_value())
}
