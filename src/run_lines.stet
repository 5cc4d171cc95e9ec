// Turns a slice of runs into the lines of the list.
import sorted/numbers
import ./columns
import ./layout { Layout }
import ./pieces { Piece }
import ./run_slices { TimeSlice }

// This many runs go through each stage together, so that their numbers can be spelled in vectors.
const batch = 128
const lanes = 16

// The most that a line can need besides its caption. Copies may run on past their text.
const copy_size = 32
const most_besides_caption = 44

// The middle of a line, such as `     3  lidar, job `, and what follows the job's number.
data Caption { start: Size, size: Size }
data Ending { text: [u8; 16], size: Size }

const endings = [Ending.new(": work\n"), Ending.new(": migration\n")]

fn Ending.new(words: Str) -> Ending {
  var text = [u8(0); 16]
  text[..words.size].copy_from(words.bytes)
  Ending { text, size: words.size }
}

// `width` is that of each time's column. There's a caption for each piece.
pub type Lines { width: Int where 5 <= it <= 10, captions: List<Caption>, caption_text: List<u8> }

pub fn Lines.new(plan: Layout, width: Int) -> Lines {
  var captions = List<Caption>(), text = List<u8>()
  for core in 0..plan.core_count() {
    for piece in plan.pieces_on(core) {
      start = text.size
      add_caption(edit text, plan, piece)
      captions.push(Caption { start, size: text.size - start })
    }
  }

  text.grow_by(copy_size, 0)
  Lines { width, captions, caption_text: text }
}

pub fn add_caption(edit text: List<u8>, plan: Layout, piece: Piece) {
  columns.add_number(edit text, piece.core, 2 + columns.width("core", piece.core))
  text.extend("  ")
  text.extend(plan.given.names.spelling(piece.name))
  text.extend(piece.role.suffix)
  text.extend(", job ")
}

// Numbers, and their ten characters with spaces in front: two, and then eight.
data Column {
  values: [u32; batch] = [0; batch],
  heads: [u32; batch] = [0; batch],
  tails: [u64; batch] = [0; batch],
}

pub simd fn Lines.render(self, take slice: TimeSlice) -> List<u8> {
  numbers.sort_u64s(edit slice.keys)
  count = slice.keys.partition_point(key => key >> 32 < slice.limit)

  var text = List<u8>()
  text.reserve_exact((count + batch) * (most_besides_caption + copy_size))
  var starts = Column {}, ends = Column {}, jobs = Column {}, labels = [u32(0); batch]
  for first in 0..count by batch {
    size = min(count - first, batch)
    var room = size * most_besides_caption + copy_size
    for index in 0..size {
      key = slice.keys[first + index]
      edit cursor = slice.cursors[u32.wrap(key)]
      at = cursor.at
      cursor.at += cursor.stride
      starts.values[index] = u32(key >> 32)
      ends.values[index] = slice.ends[at]
      jobs.values[index] = slice.jobs[at]
      labels[index] = slice.labels[at]
      room += @captions[labels[index] / 2].size
    }

    starts.spell()
    ends.spell()
    jobs.spell()

    filled = text.size
    text.grow_by(room, 0)
    written = @write(edit text[filled..], labels[..size], starts, ends, jobs)
    text.truncate(filled + written)
  }

  text
}

// Returns how many bytes the lines took.
inline fn Lines.write(
  self,
  edit text: [u8],
  labels: [u32],
  starts: Column,
  ends: Column,
  jobs: Column,
) -> Size {
  require labels.size <= batch

  var at: Size = 0
  width = @width
  for index, label in labels {
    edit times = text[at..at + 32]
    put_digits(edit times[..16], starts, index, width)
    times.store_le16(width, 0x2020)
    put_digits(edit times[width + 2..width + 18], ends, index, width)
    at += 2 * width + 2

    caption = @captions[label / 2]
    if caption.size <= copy_size {
      text[at..at + copy_size].copy_from(@caption_text[caption.start..caption.start + copy_size])
    } else {
      text[at..at + caption.size].copy_from(
        @caption_text[caption.start..caption.start + caption.size]
      )
    }

    at += caption.size
    edit rest = text[at..at + 32]
    digits = jobs.digit_count(index)
    put_digits(edit rest[..16], jobs, index, digits)
    ending = endings[label % 2]
    rest[digits..digits + 16].copy_from(ending.text)
    at += digits + ending.size
  }

  at
}

// Writes the last `count` of a number's characters.
inline fn put_digits(edit text: [u8], column: Column, index: Size, count: Int) {
  if count <= 8 {
    text.store_le64(0, column.tails[index] >> (64 - 8 * count))
  } else {
    text.store_le32(0, column.heads[index] >> (80 - 8 * count))
    text.store_le64(count - 8, column.tails[index])
  }
}

// A digit has this bit, and a space doesn't.
const digit_bits: u64 = 0x1010_1010_1010_1010

inline fn Column.digit_count(self, index: Size) -> Int {
  if @values[index] >= 100_000_000 { return 9 + Int(@values[index] >= 1_000_000_000) }
  8 - ((@tails[index] & digit_bits) | (1 << 60)).trailing_zeros() / 8
}

simd fn Column.spell(edit self) {
  for first in 0..batch by lanes {
    var heads = [u32(0); lanes], middles = [u32(0); lanes], lasts = [u32(0); lanes]
    for k in 0..lanes {
      value = @values[first + k]
      above = value / 10_000
      head = above / 10_000
      heads[k] = four_characters(head, head) >> 16
      middles[k] = four_characters(above - head * 10_000, above)
      lasts[k] = four_characters(value - above * 10_000, value | 1)
    }

    for k in 0..lanes { @heads[first + k] = heads[k] }
    for k in 0..lanes { @tails[first + k] = u64(middles[k]) | (u64(lasts[k]) << 32) }
  }
}

// Spells the last four digits of `whole`, which are given, with a space for any that it hasn't got.
inline fn four_characters(last_four: u32, whole: u32) -> u32 {
  hundreds = (last_four * 5243) >> 19
  pairs = hundreds | ((last_four - hundreds * 100) << 16)
  tens = ((pairs * 103) >> 10) & 0x000f_000f
  zeros: u32 = if whole >= 1000 {
    0x3030_3030
  } else if whole >= 100 {
    0x3030_3020
  } else if whole >= 10 {
    0x3030_2020
  } else if whole >= 1 {
    0x3020_2020
  } else {
    0x2020_2020
  }

  zeros | tens | ((pairs - tens * 10) << 8)
}
