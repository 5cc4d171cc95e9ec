// The tasks' names are kept end to end in one list, so that a task owns no memory.
import unicode

// Where a name starts in its Names.
pub type Name = Size

// There's a line feed before and after each name.
pub type Names {
  bytes: List<u8>,
  pub readonly is_ascii: Bool = true,
  pub readonly widest: Int = 0,  // This is in a terminal's columns.
}

pub fn Names.new() -> Names { Names { bytes: ['\n'] } }

pub fn Names.add(edit self, spelling: [u8]) -> Name {
  if spelling.is_ascii() {
    @widest = max(@widest, spelling.size)
  } else {
    @is_ascii = false
    @widest = max(@widest, unicode.display_width(spelling.utf8_lossy()))
  }

  name = @bytes.size
  @bytes.extend(spelling)
  @bytes.push('\n')
  name
}

pub fn Names.spelling(self, name: Name) -> [u8] {
  rest = @bytes[name..]
  rest[..rest.find_or_end('\n')]
}

pub fn Names.text(self, name: Name) -> Text { @spelling(name).utf8_lossy() }

// Names that all differ. The table only has their hashes, with 0 for a free slot, since the names
// themselves needn't be searched until two hashes are the same.
pub type UniqueNames { names: Names, hashes: List<u64>, count: Size }

pub fn UniqueNames.new() -> UniqueNames {
  UniqueNames { names: Names.new(), hashes: List.filled(256, u64(0)), count: 0 }
}

pub fn UniqueNames.finish(take self) -> Names { take @names }

// Returns none if the name is taken.
pub fn UniqueNames.add(edit self, spelling: [u8]) -> Name? {
  if 3 * @count > 2 * @hashes.size {
    var larger = List.filled(4 * @hashes.size, u64(0))
    for known in @hashes {
      if known != 0 { _ = insert(edit larger, known) }
    }

    @hashes = larger
  }

  is_new_hash = insert(edit @hashes, hash(spelling))
  if not is_new_hash and @names.bytes.contains(concat(["\n", spelling, "\n"])) { return none }
  @count += 1
  @names.add(spelling)
}

// Returns false if the hash was there already.
fn insert(edit slots: [u64], wanted: u64) -> Bool {
  var at = Int(wanted.mul_high(u64(slots.size)))
  while slots[at] != 0 {
    if slots[at] == wanted { return false }
    at = if at + 1 == slots.size { 0 } else { at + 1 }
  }

  slots[at] = wanted
  true
}

// It's never 0.
fn hash(spelling: [u8]) -> u64 {
  var state: u64 = 0
  for at in 0..spelling.size by 8 {
    state = (state ^ spelling[at..].load_le64_padded()) *% 0x9e37_79b9_7f4a_7c15
    state = (state ^ (state >> 32)) *% 0xd6e8_feb8_6659_fd93
  }

  state | 1
}
