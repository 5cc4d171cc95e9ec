// Runs one core's pieces, earliest deadline first, with every task first released at time 0.
//
// The cores needn't hear from each other. A remainder is released at a fixed offset, which is its
// first piece's deadline, and a missed deadline is a panic.
import ./demand { max_ticks }
import ./pieces { Piece }

pub type Time = Int where 0 <= it <= max_ticks
pub type Activity = migration | work

// An unbroken run of one job, from `start` up to `end`. `piece` is a position in the core's list,
// and each piece's jobs are numbered from 0.
pub data Run { start: Int, end: Int, piece: Size, job: Int, activity: Activity }

data Release { time: Int, piece: Size, job: Int }
data Job { deadline: Int, release: Release, done: Int }

// It jumps from one event to the next, so its cost doesn't depend on the size of a tick.
pub type Simulation {
  pieces: [Piece],
  until: Time,
  now: Int,
  releases: Heap<Release>,  // This always has each piece's next release.
  ready: Heap<Job>,
}

pub fn Simulation.new(pieces: [Piece], until: Time) -> Simulation {
  first =
    List.filled_by(pieces.size, piece => Release { time: pieces[piece].offset, piece, job: 0 })
  Simulation { pieces, until, now: 0, releases: Heap.of(first, is_sooner), ready: Heap() }
}

pub Simulation is Iterator {
  fn next(edit self) -> Run? {
    if @ready.is_empty() { @now = (try @releases.peek()).time }
    if @now >= @until { return none }
    @release_due_jobs()

    var job = @ready.pop(goes_first) else panic("a job is waiting, or was just released")
    piece = @pieces[job.release.piece]
    activity: Activity = if job.done < piece.migration { :migration } else { :work }
    goal: Int = if activity is :migration { piece.migration } else { piece.load.cost }

    start = @now
    @advance(job, min(start + goal - job.done, @until))
    job.done += @now - start
    if @now + piece.load.cost - job.done > job.deadline {
      panic("a core that passed the demand test missed a deadline")
    }

    if job.done < piece.load.cost { @ready.push(job, goes_first) }
    Run { start, end: @now, piece: job.release.piece, job: job.release.job, activity }
  }
}

// Moves the time on to `end`, or to the release of a job that preempts the running one.
fn Simulation.advance(edit self, running: Job, end: Int) {
  while @now < end {
    upcoming = @releases.peek() else panic("every piece has a next release")
    @now = min(upcoming.time, end)
    @release_due_jobs()
    if @ready.peek() is some(rival) and goes_first(rival, running) { return }
  }
}

fn Simulation.release_due_jobs(edit self) {
  while @releases.peek() is some(release) and release.time <= @now {
    load = @pieces[release.piece].load
    following = Release { ..release, time: release.time + load.period, job: release.job + 1 }
    @ready.push(Job { deadline: release.time + load.deadline, release, done: 0 }, goes_first)
    @releases.replace_first(following, is_sooner)
  }
}

fn is_sooner(a: Release, b: Release) -> Bool { a.time < b.time }

// A tie goes to the older job, so it never causes a preemption.
fn goes_first(a: Job, b: Job) -> Bool {
  (a.deadline, a.release.time, a.release.piece) < (b.deadline, b.release.time, b.release.piece)
}
