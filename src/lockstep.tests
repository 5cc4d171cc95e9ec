import sim
import tasks
import ./samples
import ./simulation { Simulation }

test "each lane has the runs that its core has alone" (seed: u64, until: u8) {
  cores = samples.pieces_by_core(samples.any_layout(seed, [1, 2]) else return)
    .filter(pieces => not pieces.is_empty())
  var all: Lockstep<6> = Lockstep.new(until), found = cores.map(_ => List<(Int, Int, Int, Int)>())
  for core, pieces in cores { all.fill(3 * core % lane_count, pieces, 0) }
  for limit in [until / 3, until / 2, until] {
    all.run(limit, (starts, runs) => {
      for core, edit listed in found {
        k = 3 * core % lane_count
        if starts[k] < limit {
          listed.push((starts[k], runs.ends[k], runs.jobs[k], runs.labels[k]))
        }
      }
    })
  }

  for core, pieces in cores {
    expect found[core] == Simulation.new(pieces, until)
      .map(run => (run.start, run.end, run.job, 2 * run.piece + Int(run.activity is :migration)))
  }
}

test "the last piece of the largest plan that slices cover isn't taken for an empty slot" {
  number = never_due / 2 - 2
  var all: Lockstep<3> = Lockstep.new(20), found = List<(Int, Int, Int)>()
  all.fill(0, [Piece.whole(samples.tasks([samples.load(3, 10, 10)])[0], 0)], number)
  all.run(20, (starts, runs) => found.push((starts[0], runs.ends[0], runs.labels[0])))
  expect found == [(0, 3, 2 * number), (10, 13, 2 * number)]
}

test "a job that would end one tick late stops the simulation" {
  deadline = each(5, 6)
  sim.allow_panics(6 - deadline)
  loads = [samples.load(3, 3, 10), samples.load(3, deadline, 10)]
  is_finished = tasks.isolated(() => {
    var all: Lockstep<3> = Lockstep.new(10)
    all.fill(15, samples.tasks(loads).map(task => Piece.whole(task, 0)), 0)
    all.run(10, (_, _) => {})
    true
  }) catch _ {
    false
  }

  expect is_finished == (deadline == 6)
}
