// Reads the file that says how many cores there are and what the tasks need.
import ./demand { Load, Ticks, max_ticks }

pub type Overhead = Int where 0 <= it <= max_ticks
pub type CoreCount = Int where it >= 1

// `migration` is the extra time that each job takes if the task is split.
pub data Task { name: Text, load: Load, migration: Overhead }
pub data Workload { cores: CoreCount, tasks: List<Task> }

pub data ParseError { line_number: Int?, message: Text }

// What's wrong with a line, before its number is known.
data Mistake { message: Text }

// What the lines have said so far.
type Draft {
  cores: CoreCount? = none,
  migration: Overhead? = none,
  tasks: Map<Text, DraftTask> = Map(),
}

data DraftTask { load: Load, migration: Overhead? }

pub fn parse(text: Str) -> Workload {
  var draft = Draft {}
  for index, line in text.trim_prefix("\u{feff}").lines() {
    (content, _comment) = line.cut('#')
    draft.read_line(content.words().list()) catch mistake {
      fail ParseError { line_number: index + 1, message: mistake.message }
    }
  }

  cores = draft.cores
    else fail ParseError { line_number: none, message: "a line such as `cores 2` is needed" }
  tasks = draft.tasks.map((name, task) => {
    Task { name, load: task.load, migration: task.migration else draft.migration else 0 }
  })

  Workload { cores, tasks }
}

fn Draft.read_line(edit self, words: [Str]) {
  match words {
    [] => {}
    ["cores", count] => {
      if @cores is not none { fail Mistake { message: "cores is given twice" } }
      @cores = number("cores", count, 1, Int.max_value())
    }
    ["migration", ticks] => {
      if @migration is not none { fail Mistake { message: "migration is given twice" } }
      @migration = number("migration", ticks, 0, max_ticks)
    }
    ["task", name, ..] => {
      if name.chars.any(c => c.is_unsafe_to_print()) {
        fail Mistake { message: "a task's name can't have control characters" }
      }

      if @tasks.has(name) {
        fail Mistake { message: "there's already a task named {name}" }
      }

      @tasks[name] = parse_task(words[2..])
    }
    else => fail Mistake {
      message: "expected `cores N`, `migration N` or `task NAME cost N period N`",
    }
  }
}

// Reads the pairs of a field and a number that follow a task's name.
fn parse_task(words: [Str]) -> DraftTask {
  var fields = Map<Str, Int>()
  for pair in words.chunks(2) {
    field = pair[0]
    least = match field {
      "cost" | "period" | "deadline" => 1
      "migration" => 0
      else => fail Mistake { message: "expected cost, period, deadline or migration, not {field}" }
    }

    if fields.has(field) { fail Mistake { message: "{field} is given twice" } }
    digits = pair.get(1) else fail Mistake { message: "{field} needs a number" }
    fields[field] = number(field, digits, least, max_ticks)
  }

  cost: Ticks = fields.get("cost") else fail Mistake { message: "the task needs a cost" }
  period: Ticks = fields.get("period") else fail Mistake { message: "the task needs a period" }
  deadline: Ticks = fields.get("deadline") else period
  if deadline > period {
    fail Mistake { message: "a deadline of {deadline} is later than the period of {period}" }
  }

  if cost > deadline {
    fail Mistake { message: "a cost of {cost} can't meet a deadline of {deadline} on any core" }
  }

  DraftTask { load: Load { cost, deadline, period }, migration: fields.get("migration") }
}

fn number(field: Str, digits: Str, least: Int, most: Int) -> Int {
  if digits.to_int() is some(value) and least <= value <= most { return value }
  fail Mistake { message: "{field} has to be a whole number from {least} to {most}, not {digits}" }
}
