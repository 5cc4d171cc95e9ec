// Reads the file that says how many cores there are and what the tasks need.
import ./demand { Load, Ticks, max_ticks }
import ./endings { after_ending, line_at, whole_lines_size }
import ./names { Name, Names, UniqueNames }
import ./pins { Pin, Pins, max_pin }

part usual_line

const byte_order_mark = "\u{feff}"

pub type Overhead = Int where 0 <= it <= max_ticks
pub type CoreCount = Int where it >= 1

// `migration` is the extra time that each job takes if the task is split.
pub data Task { name: Name, load: Load, migration: Overhead }
pub data Workload { cores: CoreCount, tasks: List<Task>, pins: Pins, names: Names }

pub data ParseError { line_number: Int?, message: Text }

// What's wrong with a line, before its number is known.
data Mistake { message: Text }

// What the lines have said so far. The file's overhead and its cores may come after its tasks, so
// they're only given their overhead at the end, and a pin may have to wait to be checked.
pub type Draft {
  line_count: Size = 0,
  cores: CoreCount? = none,
  migration: Overhead? = none,
  tasks: List<Task> = [],
  own_migrations: List<(Size, Overhead)> = [],
  pins: Pins = Pins.new(),
  unchecked_pins: List<PinLine> = [],
  names: UniqueNames = UniqueNames.new(),
}

data DraftTask { load: Load, migration: Overhead?, pin: Pin? }
data PinLine { line_number: Size, pin: Pin }

pub fn Draft.new() -> Draft { Draft {} }

// Reads the next part of the file, which has to stop after a line's whole ending, unless it's the
// last. It fails at the first line that shows a mistake.
pub fn Draft.add(edit self, lines: [u8]) {
  if lines.utf8() is some(text) { return @add_text(text) }

  // The lines before the bad byte's may have an earlier mistake.
  bad_byte = lines.find_invalid_utf8() else panic("it isn't UTF-8")
  @add(lines[..whole_lines_size(lines[..bad_byte + 1])])
  fail ParseError { line_number: @line_count + 1, message: "the input isn't UTF-8" }
}

fn Draft.add_text(edit self, lines: Str) {
  text = if @line_count == 0 { without_marks(lines) } else { lines }

  // Asking this of all the lines at once is quicker than asking it of each comment.
  may_hide_lines = text.has('#') and has_other_break(text)
  var at: Size = 0
  while at < text.size {
    @line_count += 1
    at = @read_usual_line(text.bytes, at) else {
      (line, next) = line_at(text, at)
      @read_any_line(line, may_hide_lines)
      next
    }
  }
}

// A file may begin with a byte order mark. It may also have two, as when a tool adds one to a file
// that had one already. Such files have always been accepted, and still have to be.
fn without_marks(start: Str) -> Str {
  start.trim_prefix(byte_order_mark).trim_prefix(byte_order_mark)
}

// Nothing is read from a line whose comment is refused.
inline fn Draft.read_any_line(edit self, line: Str, may_hide_lines: Bool) {
  (content, comment) = line.cut('#')
  if may_hide_lines and has_other_break(comment else "") {
    message = "the comment has a line break other than a line feed or a carriage return"
    fail ParseError { line_number: @line_count, message }
  }

  if content.is_empty() { return }
  @read_words(content.words().list()) catch mistake {
    fail ParseError { line_number: @line_count, message: mistake.message }
  }

  @check_pins()
}

// These line breaks aren't endings, but an editor may show what follows one as a line of its own.
fn has_other_break(text: Str) -> Bool {
  ["\u{b}", "\u{c}", "\u{85}", "\u{2028}", "\u{2029}"].any(other => text.contains(other))
}

fn Draft.check_pins(edit self) {
  count = @cores else return
  if @unchecked_pins.first_where(line => line.pin >= count) is some(bad) {
    message = "there's no core {bad.pin}, since the cores are numbered from 0 to {count - 1}"
    fail ParseError { line_number: bad.line_number, message }
  }

  @unchecked_pins.clear()
}

pub fn Draft.finish(take self) -> Workload {
  cores = @cores
    else fail ParseError { line_number: none, message: "a line such as `cores 2` is needed" }
  for edit task in @tasks { task.migration = @migration else 0 }
  for (index, migration) in @own_migrations { @tasks[index].migration = migration }
  Workload { cores, tasks: take @tasks, pins: take @pins, names: (take @names).finish() }
}

fn Draft.read_words(edit self, words: [Str]) {
  match words {
    [] => {}
    ["cores", count] => {
      if @cores is not none { fail Mistake { message: "cores is given twice" } }
      @cores = number("cores", count, 1, Int.max_value())
    }
    ["migration", ticks] => {
      if @migration is not none { fail Mistake { message: "migration is given twice" } }
      @migration = number("migration", ticks, 0, max_ticks)
    }
    ["task", name, ..] => {
      if name.chars.any(c => c.is_unsafe_to_print()) {
        fail Mistake { message: "a task's name can't have control characters" }
      }

      stored = @names.add(name) else fail Mistake { message: "there's already a task named {name}" }
      task = parse_task(words[2..])
      if task.migration is some(own) { @own_migrations.push((@tasks.size, own)) }
      if task.pin is some(pin) {
        @pins.set(@tasks.size, pin)
        @unchecked_pins.push(PinLine { line_number: @line_count, pin })
      }

      @tasks.push(Task { name: stored, load: task.load, migration: 0 })
    }
    else => fail Mistake {
      message: "expected `cores N`, `migration N` or `task NAME cost N period N`",
    }
  }
}

// Reads the pairs of a field and a number that follow a task's name.
fn parse_task(words: [Str]) -> DraftTask {
  var fields = Map<Str, Int>()
  for pair in words.chunks(2) {
    field = pair[0]
    (least, most) = match field {
      "cost" | "period" | "deadline" => (1, max_ticks)
      "migration" => (0, max_ticks)
      "core" => (0, max_pin)
      else => fail Mistake {
        message: "expected cost, period, deadline, migration or core, not {field}",
      }
    }

    if fields.has(field) { fail Mistake { message: "{field} is given twice" } }
    digits = pair.get(1) else fail Mistake { message: "{field} needs a number" }
    fields[field] = number(field, digits, least, most)
  }

  cost: Ticks = fields.get("cost") else fail Mistake { message: "the task needs a cost" }
  period: Ticks = fields.get("period") else fail Mistake { message: "the task needs a period" }
  deadline: Ticks = fields.get("deadline") else period
  if deadline > period {
    fail Mistake { message: "a deadline of {deadline} is later than the period of {period}" }
  }

  if cost > deadline {
    fail Mistake { message: "a cost of {cost} can't meet a deadline of {deadline} on any core" }
  }

  DraftTask {
    load: Load { cost, deadline, period },
    migration: fields.get("migration"),
    pin: fields.get("core"),
  }
}

fn number(field: Str, digits: Str, least: Int, most: Int) -> Int {
  if digits.to_int() is some(value) and least <= value <= most { return value }
  fail Mistake { message: "{field} has to be a whole number from {least} to {most}, not {digits}" }
}
