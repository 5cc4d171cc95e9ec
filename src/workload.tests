import random
import ./samples { load }

fn parse(text: Str) -> Workload {
  var draft = Draft.new()
  draft.add(text)
  draft.finish()
}

// Reads every line in the general way.
fn plain_parse(text: Str) -> Workload {
  var draft = Draft.new()
  with_line_feeds = text.replace("\r\n", "\n").replace("\r", "\n")
  for index, line in with_line_feeds.trim_prefix("\u{feff}").lines() {
    draft.line_count = index + 1
    draft.read_words(line.cut('#').0.words().list()) catch mistake {
      fail ParseError { line_number: index + 1, message: mistake.message }
    }

    draft.check_pins()
  }

  draft.finish()
}

fn spelled(given: Workload) -> List<(Text, Load, Int)> {
  given.tasks.map(task => (given.names.text(task.name), task.load, Int(task.migration)))
}

fn complaint(text: Str) -> Text {
  _ = parse(text) catch e { return "{e.line_number else 0}: {e.message}" }
  "none"
}

test "it reads every part of the format" {
  text = "\u{feff}# A comment\r\n\r\ntask lidar cost 6 period 10  # another\r\ncores 2\n"
    + "\ttask caméra period 20 migration 0 deadline 15 cost 3\nmigration 4"
  expect parse(text).cores == 2
  expect spelled(parse(text)) == [("lidar", load(6, 10, 10), 4), ("caméra", load(3, 15, 20), 0)]
}

const slips: List<Text> = [
  " ",
  "  ",
  "\t",
  "\r",
  "\n",
  "\r\n",
  "#",
  "0",
  "+",
  "/",
  ":",
  "x",
  "é",
  "\u{7f}",
  "\u{feff}",
  "",
]

test "a usual line is read as any other is, even with a slip in it" (seed: u64) {
  var rng = random.new(seed)
  for _ in 0..20 {
    var text = ""
    for _ in 0..3 {
      period = rng.between(1, 10.pow(rng.below(19))) + rng.below(2) * 10.pow(rng.below(19))
      deadline = if rng.chance(0.5) { " deadline {rng.between(1, period + 1)}" } else { "" }
      text.add("task t{rng.below(12)} cost {1 + period / 9} period {period}{deadline}")
      text.add(["\n", "\r\n", "\r"][rng.below(3)])
    }

    at = rng.below(text.size)
    text.replace_range(at, at + rng.below(2), slips[rng.below(slips.size)])
    text.add("migration 3\ncores 1")
    expect ("{spelled(parse(text))}" catch e { "{e.line_number else 0}: {e.message}" })
      == ("{spelled(plain_parse(text))}" catch e { "{e.line_number else 0}: {e.message}" })
  }
}

test "nothing but a line feed or a carriage return ends a line" {
  other = each("\u{0}", "\u{b}", "\u{c}", "\u{1e}", "\u{85}", "\u{2028}", "\u{2029}")
  expect complaint("cores 1{other}cores 1").starts_with("1: expected `cores N`")
  expect complaint("# a{other}b\ncores 1\ncores 1")
    == if other is "\u{0}" | "\u{1e}" {
      "3: cores is given twice"
    } else {
      "1: the comment has a line break other than a line feed or a carriage return"
    }
}

test "nothing is read from a line whose comment is refused" {
  expect complaint("task a cost 1 #\u{c}period 9").starts_with("1: the comment has a line break")
  expect complaint("task a cost 1 period 9 core 2\ncores 2 #\u{c}")
    .starts_with("2: the comment has a line break")
}

// An editor may start a new line at any of Unicode's mandatory breaks.
fn as_an_editor_shows(text: Str) -> Text {
  var shown = ""
  for c in text.chars {
    shown.push_char(if Int(c) is 0xa..=0xd | 0x85 | 0x2028 | 0x2029 { '\n' } else { c })
  }

  shown
}

test "no character in a comment hides a task, and only one that would is refused" {
  (before, after) = each(("#", ""), ("task a cost 1 period 9 # é#", " # ‧"))
  for code in 0..0x3100 {
    c = Char.of(u32(code)) else panic("it's no surrogate")
    text = "cores 1\n{before}{c}task b cost 1 period 9{after}\n"
    seen = spelled(parse(as_an_editor_shows(text)))
    given = parse(text) catch e {
      expect seen.any(task => task.0 == "b") and c is not '\n' | '\r'
      expect e.line_number == 2 and e.message.contains("line break")
      continue
    }

    expect spelled(given) == seen
  }
}

test "a file that's accepted has every task that an editor shows" (seed: u64) {
  var rng = random.new(seed)
  breaks = ["\n", "\r", "\r\n", "\u{b}", "\u{c}", "\u{85}", "\u{2028}", "\u{2029}"]
  for _ in 0..20 {
    var text = "cores 1\n", count = 0
    for _ in 0..4 {
      if rng.chance(0.6) {
        text.add("task t{count} cost 1 period 9")
        count += 1
      }

      text.add(["", "#", " # é", "# " + "note ".repeat(rng.below(30))][rng.below(4)])
      text.add(breaks[rng.below([3, breaks.size][rng.below(2)])])
    }

    given = parse(text) catch _ { continue }
    expect given.tasks.size == count
  }
}

test "migration is free unless it's declared" {
  expect parse("cores 1\ntask a cost 1 period 1").tasks[0].migration == 0
}

test complaint {
  "cores 1"                           => "none"
  "cores 1\ntask a cost 1000000000000000000 period 1000000000000000000" => "none"
  ""                                  => "0: a line such as `cores 2` is needed"
  "cores 1\ncores 1"                  => "2: cores is given twice"
  "migration 0\n\nmigration 0"        => "3: migration is given twice"
  "cores 1 2"                         => "1: expected `cores N`, `migration N` or `task NAME cost N period N`"
  "task a\u{1b} cost 1 period 1"      => "1: a task's name can't have control characters"
  "task a cost 1 period 1\ntask a cost 1 period 1" => "2: there's already a task named a"
  "task a price 1"                    => "1: expected cost, period, deadline, migration or core, not price"
  "task a cost 1 cost 1"              => "1: cost is given twice"
  "task a cost 1 period"              => "1: period needs a number"
  "task a period 1"                   => "1: the task needs a cost"
  "task a cost 1"                     => "1: the task needs a period"
  "task a cost 1 period 2 deadline 3" => "1: a deadline of 3 is later than the period of 2"
  "task a cost 3 period 2"            => "1: a cost of 3 can't meet a deadline of 2 on any core"
}

test "a number has to be whole and in range" {
  bad = each("0", "-1", "1.5", "1000000000000000001", "99999999999999999999")
  expect complaint("task a cost {bad}")
    == "1: cost has to be a whole number from 1 to 1000000000000000000, not {bad}"
  expect complaint("cores 0").starts_with("1: cores has to be a whole number from 1 to")
  expect complaint("migration -1").starts_with("1: migration has to be a whole number from 0 to")
}

test "a pin may be anywhere among a task's fields, and the cores anywhere in the file" {
  var fields: List<Text> = ["cost 1", "period 10", "deadline 5", "migration 2"]
  pin = each(0, 65_535)
  fields.insert(each(0..=4), "core {pin}")
  lines = "task core cost 2 period 10\ntask b {fields.join(" ")}\ntask c cost 3 period 10\n"
  given = parse(each("cores 65536\n{lines}", "{lines}cores 65536\n"))
  expect [0, 1, 2].map(task => given.pins.core_of(task)) == [none, pin, none]
  expect spelled(given)[1] == ("b", load(1, 5, 10), 2)
}

test "a pin is one whole number up to 65535, however many cores there are" {
  start = "cores 100000\ntask a cost 1 period 1 core"
  bad = each("-1", "65536", "1.5", "one", "99999999999999999999")
  expect complaint("{start} {bad}\n")
    == "2: core has to be a whole number from 0 to 65535, not {bad}"
  expect complaint("{start}\n") == "2: core needs a number"
  expect complaint("{start} 1 core 1\n") == "2: core is given twice"
}

test "the first pin to a core that isn't there is refused, with its own line" {
  lines = "\ntask a cost 1 period 9 core 1\ntask b cost 1 period 9 core 2\ntask c cost 1 period 9 core 7\n"
  expected = "3: there's no core 2, since the cores are numbered from 0 to 1"
  expect complaint("cores 2{lines}") == expected
  expect complaint("{lines}cores 2") == expected
  expect complaint("{lines}cores 2\ntask d") == expected
  expect complaint("{lines}task d\ncores 2") == "5: the task needs a cost"
  expect complaint(lines) == "0: a line such as `cores 2` is needed"
}
