// A quick way to read the line that most files consist of. Any other is left to `read_any_line`.
part of workload

// Reads `task NAME cost N period N`, with a deadline or without, and returns where the next line
// starts. If the line is anything else, or has a mistake, it returns none and adds nothing.
inline fn Draft.read_usual_line(edit self, bytes: [u8], start: Size) -> Size? {
  var at = start
  if not skip_word(bytes, edit at, "task ") { return none }
  name_start = at
  while at < bytes.size and '#' < bytes[at] <= '~' { at += 1 }
  spelling = bytes[name_start..at]
  if not skip_word(bytes, edit at, " ") { return none }

  if not skip_word(bytes, edit at, "cost ") { return none }
  cost = try read_ticks(bytes, edit at)
  if not skip_word(bytes, edit at, " period ") { return none }
  period = try read_ticks(bytes, edit at)
  deadline = if skip_word(bytes, edit at, " deadline ") {
    try read_ticks(bytes, edit at)
  } else {
    period
  }

  next_line = try after_ending(bytes, at)
  if not (cost <= deadline <= period) { return none }
  name = try @names.add(spelling)
  @tasks.push(Task { name, load: Load { cost, deadline, period }, migration: 0 })
  next_line
}

// Passes over the word, if it's next, and any spaces after it.
inline fn skip_word(bytes: [u8], edit at: Size, word: [u8]) -> Bool {
  if not bytes[at..].starts_with(word) { return false }
  at += word.size
  while bytes.get(at) == ' ' { at += 1 }
  true
}

// Reads up to 18 digits, and passes over all but the last of any spaces after them.
inline fn read_ticks(bytes: [u8], edit at: Size) -> Ticks? {
  end = min(at + 18, bytes.size)

  // The first eight bytes are read at once. Only a digit's value is below 10 after the xor.
  values = (try bytes.le64(at)) ^ 0x3030_3030_3030_3030
  others =
    (values | ((values & 0x0f0f_0f0f_0f0f_0f0f) + 0x0606_0606_0606_0606)) & 0xf0f0_f0f0_f0f0_f0f0
  count = others.trailing_zeros() / 8
  if count == 0 { return none }
  digits = values <<% (64 - 8 * count)
  pairs = ((digits *% 0xa01) >> 8) & 0x00ff_00ff_00ff_00ff
  fours = ((pairs *% 0x64_0001) >> 16) & 0x0000_ffff_0000_ffff
  var value = Int((fours *% 0x2710_0000_0001) >> 32)

  at += count
  while at < end and bytes[at].is_digit() {
    value = 10 * value + (bytes[at] - '0')
    at += 1
  }

  while bytes[at..].starts_with("  ") { at += 1 }
  Ticks.of(value)
}
