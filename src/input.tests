// These tests run the real main too, with the helpers in main.tests.
import random
import server/scenarios { CommandResult, HostProcess, run_command, start_command, write_file }

// Mistakes

test "bad input exits with 2" with scenarios {
  with_tool(() => {
    write_file("binary", [u8(0xff)])
    expect run_command("binary") == refusal(2, "line 1: the input isn't UTF-8")
    expect run_command("x") == refusal(2, "\"x\": no such file or folder")
    expect run_command("", input: "\ntask a") == refusal(2, "line 2: the task needs a cost")
    expect run_command("", input: "") == refusal(2, "a line such as `cores 2` is needed")
    expect run_command("", input: "task a cost 1 period 10 core 3\n")
      == refusal(2, "a line such as `cores 2` is needed")
    expect run_command("", input: "cores 1\ntask a cost 1 period 10 deadline 11\n")
      == refusal(2, "line 2: a deadline of 11 is later than the period of 10")
    expect run_command("roomy --effort -1").exit_code == 2
    expect run_command("roomy --until 1000000000000000001").exit_code == 2
  })
}

test "an unknown field is told all of the known ones" with scenarios {
  with_tool(() => {
    expect run_command("", input: "cores 2\ntask a cost 6 period 10 cpu 1\n")
      == refusal(2, "line 2: expected cost, period, deadline, migration or core, not cpu")
  })
}

test "a pin to a core that isn't there exits with 2" with scenarios {
  input = "task a cost 1 period 10 core 1\ntask b cost 1 period 10 core 2\ncores 2\n"
  with_tool(() => {
    expect run_command("", input: input)
      == refusal(2, "line 2: there's no core 2, since the cores are numbered from 0 to 1")
  })
}

test "a byte that isn't UTF-8 is a mistake of its own line, even in a comment" with scenarios {
  latin_1 = concat(["# times in ", [u8(0xb5)], "s\ntask a cost 6 period 10\n"])
  with_tool(() => {
    expect run_command("", input: concat(["cores 1\n", latin_1]))
      == refusal(2, "line 2: the input isn't UTF-8")
    expect run_command("", input: concat(["cores x\n", latin_1]))
      == refusal(2, "line 1: cores has to be a whole number from 1 to {Int.max_value()}, not x")
  })
}

// Line endings and byte order marks

test "a file may begin with two byte order marks, but not with three" with scenarios {
  stdout = "0 tasks with a load of 0.0% on 2 cores, 0 split.\n\n2 cores are not needed.\n"
  with_tool(() => {
    expect run_command("-", input: "\u{feff}\u{feff}cores 2\n") == CommandResult { stdout }
    expect run_command("-", input: "\u{feff}\u{feff}\u{feff}cores 2\n")
      == refusal(2, "line 1: expected `cores N`, `migration N` or `task NAME cost N period N`")
  })
}

test "a carriage return ends a comment, so the task after it is planned" with scenarios {
  stdout = """
    2 tasks with a load of 90.0% on 1 core, 0 split.

    core  task      offset  cost  deadline  period   load
       0  a              0     6        10      10  60.0%
       0  b              0     3        10      10  30.0%
       0  (in all)                                  90.0%

    """
  only = "cores 1 # one\rtask a cost 6 period 10\rtask b cost 3 period 10\r"
  stray =
    "cores 1\ntask a cost 6 period 20 deadline 6 # lidar\rtask b cost 6 period 20 deadline 6\n"
  with_tool(() => {
    expect run_command("--until 0", input: only) == CommandResult { stdout }
    expect run_command("--until 0", input: stray)
      == no_room("b", "2 tasks with a load of 60.0% on 1 core")
  })
}

test "a carriage return counts as a line's end, and isn't a space" with scenarios {
  with_tool(() => {
    write_file("mixed", "cores 2\r\n# note\r\rtask a cost 6 period 10\n\rtask a cost 1 period 10\r")
    expect run_command("mixed") == refusal(2, "line 6: there's already a task named a")
    expect run_command("--until 0", input: "cores 1\ntask a cost 6\rperiod 10\n")
      == refusal(2, "line 2: the task needs a period")
  })
}

// Ends each line with one of the endings.
fn with_endings(lines: [Text], endings: [Str], edit rng: random.Rng) -> Text {
  var text = ""
  for line in lines {
    ending = endings[rng.below(endings.size)]
    text.add(line)

    // A line feed here would be part of the ending before it.
    text.add(if ending == "\n" and text.ends_with("\r") { "\r" } else { ending })
  }

  text
}

test "every task and every line is counted, whichever endings a file has" (seed: u64)
    with scenarios {
  var rng = random.new(seed), lines: List<Text> = ["cores 1"], count = 0
  for _ in 0..rng.below([10, 600][rng.below(2)]) {
    var line = ""
    if rng.chance(0.6) {
      line = "task t{count} " + ["cost 1 period 1000", "period 1000\tcost 1"][rng.below(2)]
      count += 1
    }

    lines.push(line + ["", "", " ", "#", " # task é cost 1 period 1"][rng.below(5)])
  }

  endings = ["\r", "\n", "\r\n"][..rng.between(1, 3)]
  text = with_endings(lines, endings, edit rng)
  with_tool(() => {
    answer = run_command("--until 0", input: text)
    expect answer.stdout.starts_with("{count.with_noun("task", "tasks")} with")
    expect answer == run_command("--until 0", input: lines.join("\n"))
    expect run_command("", input: text + "cores 1")
      == refusal(2, "line {lines.size + 1}: cores is given twice")
  })
}

// Other line breaks

const hidden_break = "the comment has a line break other than a line feed or a carriage return"

test "a comment with another kind of line break in it is refused" with scenarios {
  (input, line) = each(
    ("cores 1\ntask a cost 6 period 10\n# note\u{2028}task b cost 6 period 10\n", 3),
    ("cores 2\r\ntask a cost 6 period 10 # lidar\u{85}task b cost 6 period 10\r\n", 2),
    ("cores 1\rtask a cost 6 period 10\r\r# the end\u{2029}", 4),
    ("cores 2\n# page one\u{c}task a cost 6 period 10\ntask b cost x period 10\n", 2),
  )

  with_tool(() => {
    write_file("pasted", input)
    expect run_command("pasted") == refusal(2, "line {line}: {hidden_break}")
    expect run_command("--until 0", input: input) == refusal(2, "line {line}: {hidden_break}")
  })
}

test "an earlier pin to a core that isn't there is reported before such a comment" with scenarios {
  input = "cores 2\ntask a cost 6 period 10 core 2\n# note\u{b}task b cost 6 period 10\n"
  with_tool(() => {
    expect run_command("", input: input)
      == refusal(2, "line 2: there's no core 2, since the cores are numbered from 0 to 1")
  })
}

test "a comment may have any other character, and a form feed outside one is a space"
    with scenarios {
  input = "cores 1\n# times in µs…\tÅ \u{2027} ą\n\u{c}\ntask a cost 6 period 10 # café\n"
    + "task b cost 3 period 10\n"
  stdout = """
    2 tasks with a load of 90.0% on 1 core, 0 split.

    core  task      offset  cost  deadline  period   load
       0  a              0     6        10      10  60.0%
       0  b              0     3        10      10  30.0%
       0  (in all)                                  90.0%

    """
  with_tool(() => {
    expect run_command("--until 0", input: input) == CommandResult { stdout }
  })
}

// Input that arrives in parts

test "a bad line is reported as soon as it's typed" with scenarios {
  with_tool(() => {
    process = start_command("")
    process.type_text("oops\n")
    expect process.wait_for_exit(1m) == 2
    expect process.stderr().starts_with("coresplit: line 1: expected `cores N`")
  })
}

test "a file is read in parts, whatever the length of its lines" with scenarios {
  padding = "# é\n".repeat(5000) + "#" + "é".repeat(50_000) + "\n"
  with_tool(() => {
    expect run_command("", input: padding + roomy) == run_command("roomy")
    expect run_command("", input: padding + "task a")
      == refusal(2, "line 5002: the task needs a cost")
    write_file("binary", concat(["task a\n", padding, [u8(0xff)]]))
    expect run_command("binary") == refusal(2, "line 1: the task needs a cost")
    write_file("binary", concat([padding, [u8(0xff)]]))
    expect run_command("binary") == refusal(2, "line 5002: the input isn't UTF-8")
  })
}

test "an ending counts once, wherever a read stops" with scenarios {
  (endings, per_repeat) = each(("\r\n", 1), ("\r", 1), ("\r\r\n\n", 3))
  text = " ".repeat(each(0..4)) + endings.repeat(100_000) + "task a"
  expected = refusal(2, "line {per_repeat * 100_000 + 1}: the task needs a cost")
  with_tool(() => {
    write_file("blank", text)
    expect run_command("blank") == expected
    expect run_command("", input: text) == expected
  })
}

// A line that's wrong in any file, and what's said of it.
fn bad_line(edit rng: random.Rng) -> (List<u8>, Text) {
  not_utf8: List<List<u8>> = [
    [0xb5],
    [0xc3],
    [0xe2, 0x80],
    [0xc0, 0x8a],
    [0xed, 0xa0, 0x80],
    [0xf4, 0x90, 0x80, 0x80],
  ]
  (before, after) = [
    ("", ""),
    ("# é ", "s"),
    ("task x", " cost 1 period 9"),
    ("task x cost 1 period 9", ""),
    ("cores 2 #", ""),
    ("oops #\u{2028}", ""),
  ][rng.below(6)]

  match rng.below(4) {
    0 => (concat(["task x"]), "the task needs a cost")
    1 => (concat(["cores 2 # a\u{2028}b"]), hidden_break)
    else => (concat([before, not_utf8[rng.below(not_utf8.size)], after]), "the input isn't UTF-8")
  }
}

// The first `settled` bytes of the input are enough to tell what the refusal is.
data BadFile { input: List<u8>, refusal: CommandResult, settled: Size }

// Draws a file a line at a time, and works out its refusal from what each line was drawn to be.
fn bad_file(edit rng: random.Rng) -> BadFile {
  var input = concat([["", "\u{feff}"][rng.below(2)]]), first: (Text, Size)? = none
  var has_cores = false, bad_pin: Int? = none
  count = rng.between(1, 9)
  for number in 1..=count {
    var mistake: Text? = none
    match if number == count { 0 } else { rng.below(7) } {
      0 => {
        (line, message) = bad_line(edit rng)
        input.extend(line)
        mistake = "line {number}: {message}"
      }
      1 | 2 if not has_cores => {
        input.extend("cores 2")
        has_cores = true
      }
      3 => {
        input.extend("task t{number} cost 1 period 9 core 2")
        bad_pin = bad_pin else number
      }
      4 => input.extend("# " + "é".repeat(rng.below([5, 50_000][rng.below(2)])))
      else => input.extend("task t{number} cost 1 period 9")
    }

    ending = ["\n", "\r\n", "\r"][rng.below(3)]
    input.extend(ending)
    if has_cores and bad_pin is some(line) {
      mistake = "line {line}: there's no core 2, since the cores are numbered from 0 to 1"
    }

    // It takes one more byte to tell a lone CR from a CR LF.
    if first is none and mistake is some(message) {
      first = (message, input.size + Int(ending == "\r"))
    }
  }

  input.extend("oops")
  (message, settled) = first else panic("the last line is bad")
  BadFile { input, refusal: refusal(2, message), settled }
}

test "the first mistake is reported with its line, whatever its kind" (seed: u64) with scenarios {
  var rng = random.new(seed)
  drawn = bad_file(edit rng)
  with_tool(() => {
    write_file("drawn", drawn.input)
    expect run_command("drawn") == drawn.refusal
    expect run_command("", input: drawn.input) == drawn.refusal
  })
}

// Types the bytes in pieces of any size, and lets the tool read each before the next.
fn type_in_pieces(process: HostProcess, bytes: [u8], edit rng: random.Rng) {
  var at = 0
  while at < bytes.size {
    expect process.wait_for_exit(1s) is none
    end = at + rng.between(1, [1, 3, bytes.size - at][rng.below(3)])
    process.type_bytes(bytes[at..min(end, bytes.size)])
    at = end
  }
}

test "a mistake is reported once it has arrived, however the input is cut up" (seed: u64)
    with scenarios {
  var rng = random.new(seed)
  drawn = bad_file(edit rng)
  with_tool(() => {
    process = start_command("")
    type_in_pieces(process, drawn.input[..drawn.settled], edit rng)
    expect process.wait_for_exit(1s) == 2
    expect process.stdout() == "" and process.stderr() == drawn.refusal.stderr
  })
}

test "a good file gets the same plan, however it's cut up" (seed: u64) with scenarios {
  var rng = random.new(seed)
  input = "\u{feff}cores 2 # é\r\ntask é cost 7 period 10\r\rtask b cost 6 period 10 core 1\n# …"
  with_tool(() => {
    process = start_command("")
    type_in_pieces(process, input, edit rng)
    process.close_input()
    expect process.wait_for_exit(1s) == 0
    expect process.stdout() == run_command("", input: input).stdout
  })
}
