// What ends a line of the input: a line feed, a carriage return, or a carriage return and then a
// line feed.
const ending_bytes = ascii_set("\r\n")

// If an ending starts here, this returns where the next line does.
pub inline fn after_ending(bytes: [u8], at: Size) -> Size? {
  match try bytes.get(at) {
    '\n' => at + 1
    '\r' => if bytes.get(at + 1) == '\n' { at + 2 } else { at + 1 }
    else => none
  }
}

// Returns the line that starts here, without its ending, and where the next starts. The last line
// needn't have an ending.
pub inline fn line_at(text: Str, start: Size) -> (Str, Size) {
  (line, _) = text[start..].cut_in(ending_bytes)
  (line, after_ending(text.bytes, start + line.size) else text.size)
}

// How much of the input so far is whole lines. A carriage return at its very end may be half of an
// ending, so that line has to wait for more. The first `waiting` bytes are known to have no whole
// line, so only the last of them can be part of an ending.
pub fn whole_lines_size(bytes: [u8], waiting: Size = 0) -> Size {
  start = max(waiting - 1, 0)
  settled = bytes[start..].strip_suffix("\r") else bytes[start..]
  after_feed = (settled.find_last('\n') else -1) + 1
  size = after_feed + (settled[after_feed..].find_last('\r') else -1) + 1
  if size == 0 { 0 } else { start + size }
}
