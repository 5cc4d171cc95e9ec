// Decides which core runs each task.
import ./demand { Core, Load }
import ./workload { CoreCount, Task }

pub data Whole { task: Task, core: Size }

// Every core from `core_count` on is idle.
pub data Plan { core_count: Size, whole: List<Whole> }

// There's no room for the task, or else a demand test that might have found some was undecided.
pub data NoPlan { task: Task, is_undecided: Bool }

// What a core runs of one task.
pub data Piece { name: Text, load: Load }

type Fit = on(core: Size) | nowhere | undecided

// No demand test looks at more than `effort` checkpoints.
pub fn plan(tasks: [Task], available: CoreCount, effort: Size) -> Plan {
  // An empty core can take any task, so more cores than tasks are never needed.
  var cores = List.filled(min(available, tasks.size), Core.new()), whole = List<Whole>()
  for task in densest_first(tasks) {
    match first_fit(cores, task.load, effort) {
      :on(core) => {
        cores[core].add(task.load)
        whole.push(Whole { task, core })
      }
      :nowhere => fail NoPlan { task, is_undecided: false }
      :undecided => fail NoPlan { task, is_undecided: true }
    }
  }

  Plan { core_count: cores.size, whole }
}

// The tasks that need the most of the time before their deadlines are the hardest to place.
fn densest_first(tasks: [Task]) -> List<Task> {
  var ordered = copy tasks
  ordered.sort_with((a, b) => {
    i128(a.load.cost) * b.load.deadline > i128(b.load.cost) * a.load.deadline
  })

  ordered
}

fn first_fit(cores: [Core], load: Load, effort: Size) -> Fit {
  var otherwise = Fit.nowhere
  for index, core in cores {
    match core.verdict_on(load, effort) {
      :fits => return :on(index)
      :overloaded => {}
      :undecided => otherwise = :undecided
    }
  }

  otherwise
}

// Lists what each core runs, as far as the last core that runs anything.
pub fn Plan.pieces_by_core(self) -> List<List<Piece>> {
  var cores = List.filled(@core_count, List<Piece>())
  for placed in @whole {
    cores[placed.core].push(Piece { name: placed.task.name, load: placed.task.load })
  }

  while cores.last() is some(last) and last.is_empty() { cores.pop() }
  cores
}
