// Simulates all of the cores a slice of time after another, for a timeline that fits in 31 bits.
import ./layout { Layout }
import ./lockstep { Lockstep, lane_count, never_due }
import ./simulation { Run, Simulation, Time }

// A core with more pieces than this is simulated by itself.
const max_lockstep_pieces = 16

// Where a core's next run is in a slice, and how far after it the one that follows is.
pub data Cursor { at: u32, stride: u32 }

// The runs that start before `limit`, and weren't in an earlier slice. A key is a run's start above
// its core's number. There are also keys from `limit` on, which have no run.
pub data TimeSlice {
  limit: u32,
  keys: List<u64>,
  ends: List<u32>,
  jobs: List<u32>,
  labels: List<u32>,
  cursors: List<Cursor>,
}

data Team { cores: List<Size>, numbers: [u32; lane_count], lanes: Lockstep }
data Loner { core: Size, first_number: Size, simulation: Simulation, upcoming: Run? }

pub type Slices {
  until: Time,
  length: Int,
  core_count: Size,
  teams: List<Team>,
  loners: List<Loner>,
  done: Int = 0,
  last_size: Size = 0,
}

// A lane looks as far as the deadline of the job after the last.
pub fn can_cover(plan: Layout, until: Time) -> Bool {
  plan.given.tasks.size < never_due / 4
    and plan.given.tasks.all(task => until + 2 * task.load.period < never_due)
}

// A slice has about `jobs_per_slice` jobs. Pieces are numbered in the layout's order.
pub fn Slices.new(plan: Layout, until: Time, jobs_per_slice: Size) -> Slices {
  var few = List<(Int, Size, Size)>(), loners = List<Loner>(), first_number = 0, total_rate = 0
  for core in 0..plan.core_count() {
    pieces = plan.pieces_on(core)
    rate = pieces.sum(piece => (1 << 32) / piece.load.period)
    if pieces.size <= max_lockstep_pieces {
      few.push((rate, core, first_number))
    } else {
      var alone = Simulation.new(pieces, until)
      upcoming = alone.next()
      loners.push(Loner { core, first_number, simulation: alone, upcoming })
    }

    first_number += pieces.size
    total_rate += rate
  }

  // A team takes as many steps as its busiest core does, so cores with like rates go together.
  few.sort()
  teams = few.chunks(lane_count).map(members => {
    var team = Team { cores: [], numbers: [0; lane_count], lanes: Lockstep.new(until) }
    for lane, (_, core, number) in members {
      team.cores.push(core)
      team.numbers[lane] = u32(core)
      team.lanes.fill(lane, plan.pieces_on(core), number)
    }

    team
  })

  length = (jobs_per_slice << 32) / total_rate + 1
  Slices { until, length, core_count: plan.core_count(), teams, loners }
}

pub fn Slices.count(self) -> Int { @until.ceil_div(@length) }

pub fn Slices.next(edit self) -> TimeSlice? {
  if @done == @until { return none }
  @done = min(@done + @length, @until)
  var slice = TimeSlice.new(u32(@done), @core_count, @last_size + @last_size / 4)
  for edit team in @teams { team.run(edit slice) }
  for edit loner in @loners { loner.run(edit slice) }
  @last_size = slice.keys.size
  slice
}

fn TimeSlice.new(limit: u32, core_count: Size, capacity: Size) -> TimeSlice {
  cursors = List.filled(core_count, Cursor { at: 0, stride: 0 })
  var slice = TimeSlice { limit, keys: [], ends: [], jobs: [], labels: [], cursors }
  slice.keys.reserve_exact(capacity)
  slice.ends.reserve_exact(capacity)
  slice.jobs.reserve_exact(capacity)
  slice.labels.reserve_exact(capacity)
  slice
}

simd fn Team.run(edit self, edit slice: TimeSlice) {
  for lane, core in @cores {
    slice.cursors[core] = Cursor { at: u32(slice.keys.size + lane), stride: lane_count }
  }

  while @lanes.step(slice.limit) is some(runs) {
    var keys = [u64(0); lane_count]
    for k in 0..lane_count { keys[k] = (u64(runs.starts[k]) << 32) | u64(@numbers[k]) }
    slice.keys.extend(keys)
    slice.ends.extend(runs.ends)
    slice.jobs.extend(runs.jobs)
    slice.labels.extend(runs.labels)
  }
}

fn Loner.run(edit self, edit slice: TimeSlice) {
  slice.cursors[@core] = Cursor { at: u32(slice.keys.size), stride: 1 }
  while @upcoming is some(run) and run.start < slice.limit {
    slice.keys.push(u64((run.start << 32) | @core))
    slice.ends.push(u32(run.end))
    slice.jobs.push(u32(run.job))
    slice.labels.push(u32(2 * (@first_number + run.piece) + Int(run.activity is :migration)))
    @upcoming = @simulation.next()
  }
}
