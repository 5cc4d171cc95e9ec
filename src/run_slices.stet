// Simulates all of the cores a slice of time after another, for a timeline that fits in 31 bits.
import ./layout { Layout }
import ./lockstep { Lockstep, Row, Runs, lane_count, never_due }
import ./simulation { Run, Simulation, Time }

// The most pieces that each core in a team has.
const small_team_pieces = 3
const large_team_pieces = 7

// Where a core's next run is among a slice's lanes, and how far after it the one that follows is.
pub data Cursor { at: u32, stride: u32 }

// The runs that start before `limit`, and weren't in an earlier slice. A key is a run's start above
// its core's number. There are also keys from `limit` on, which have no run.
pub data TimeSlice { limit: u32, keys: List<u64>, runs: List<Runs>, cursors: List<Cursor> }

data Member { rate: Int, core: Size, first_number: Size, piece_count: Size }
data Team<n> { cores: List<Size>, numbers: Row, lanes: Lockstep<n> }

// A core with too many pieces for a team.
data Loner { core: Size, first_number: Size, simulation: Simulation, upcoming: Run? }

pub type Slices {
  until: Time,
  length: Int,
  core_count: Size,
  small_teams: List<Team<small_team_pieces>>,
  large_teams: List<Team<large_team_pieces>>,
  loners: List<Loner>,
  done: Int = 0,
  last_size: Size = 0,
}

// A lane looks as far as the deadline of the job after the last.
pub fn can_cover(plan: Layout, until: Time) -> Bool {
  plan.piece_count() < never_due / 2
    and plan.given.tasks.all(task => until + 2 * task.load.period < never_due)
}

// A slice has about `jobs_per_slice` jobs, and at least one. Pieces are numbered in the layout's
// order.
pub fn Slices.new(plan: Layout, until: Time, jobs_per_slice: Size) -> Slices {
  var members = List<Member>(), loners = List<Loner>(), first_number = 0, total_rate = 0
  for core in 0..plan.core_count() {
    if not plan.is_used(core) { continue }
    pieces = plan.pieces_on(core)
    rate = pieces.sum(piece => (1 << 32) / piece.load.period)
    if pieces.size <= large_team_pieces {
      members.push(Member { rate, core, first_number, piece_count: pieces.size })
    } else {
      var alone = plan.simulate(core, until)
      upcoming = alone.next()
      loners.push(Loner { core, first_number, simulation: alone, upcoming })
    }

    first_number += pieces.size
    total_rate += rate
  }

  // A team takes as many steps as its busiest core does, so cores with like rates go together.
  members.sort_by(member => -member.rate)
  Slices {
    until,
    length: (max(jobs_per_slice, 1) << 32) / total_rate + 1,
    core_count: plan.core_count(),
    small_teams: teams(
      plan,
      until,
      members.filter(member => member.piece_count <= small_team_pieces),
    ),
    large_teams: teams(
      plan,
      until,
      members.filter(member => member.piece_count > small_team_pieces),
    ),
    loners,
  }
}

fn teams<n>(plan: Layout, until: Time, members: [Member]) -> List<Team<n>> {
  members.chunks(lane_count).map(chosen => {
    var team: Team<n> = Team { cores: [], numbers: [0; lane_count], lanes: Lockstep.new(until) }
    for lane, member in chosen {
      team.cores.push(member.core)
      team.numbers[lane] = u32(member.core)
      team.lanes.fill(lane, plan.pieces_on(member.core), member.first_number)
    }

    team
  })
}

pub fn Slices.count(self) -> Int { @until.ceil_div(@length) }

pub fn Slices.next(edit self) -> TimeSlice? {
  if @done == @until { return none }
  @done = min(@done + @length, @until)
  var slice = TimeSlice.new(u32(@done), @core_count, @last_size + @last_size / 8)
  for edit team in @small_teams { team.run(edit slice) }
  for edit team in @large_teams { team.run(edit slice) }
  for edit loner in @loners { loner.run(edit slice) }
  @last_size = slice.keys.size
  slice
}

fn TimeSlice.new(limit: u32, core_count: Size, capacity: Size) -> TimeSlice {
  cursors = List.filled(core_count, Cursor { at: 0, stride: 0 })
  var slice = TimeSlice { limit, keys: [], runs: [], cursors }
  slice.keys.reserve_exact(capacity)
  slice.runs.reserve_exact(capacity / lane_count)
  slice
}

simd fn Team.run<n>(edit self, edit slice: TimeSlice) {
  for lane, core in @cores {
    slice.cursors[core] = Cursor { at: u32(slice.keys.size + lane), stride: lane_count }
  }

  @lanes.run(slice.limit, (starts, runs) => {
    var keys = [u64(0); lane_count]
    for k in 0..lane_count { keys[k] = (u64(starts[k]) << 32) | u64(@numbers[k]) }
    slice.keys.extend(keys)
    slice.runs.push(runs)
  })
}

// Its runs go in one lane after another.
fn Loner.run(edit self, edit slice: TimeSlice) {
  var at = slice.runs.size * lane_count
  slice.cursors[@core] = Cursor { at: u32(at), stride: 1 }
  while @upcoming is some(run) and run.start < slice.limit {
    lane = at % lane_count
    if lane == 0 {
      slice.runs.push(Runs {
        ends: [0; lane_count],
        jobs: [0; lane_count],
        labels: [0; lane_count],
      })
    }

    edit runs = slice.runs[at / lane_count]
    runs.ends[lane] = u32(run.end)
    runs.jobs[lane] = u32(run.job)
    runs.labels[lane] = u32(2 * (@first_number + run.piece) + Int(run.activity is :migration))
    slice.keys.push(u64((run.start << 32) | @core))
    @upcoming = @simulation.next()
    at += 1
  }
}
