// Turns a slice of runs into the lines of the list.
import sorted/numbers
import ./columns
import ./layout { Layout }
import ./lockstep { lane_count }
import ./pieces { Piece }
import ./run_slices { Cursor, TimeSlice }

// This many runs go through each stage together, so that their numbers can be spelled in vectors.
const batch = 128

// Most captions are copied as this many bytes, which may run on past their text.
const copy_size = 32

// The most that a line needs besides its caption, with what runs on past it.
const most_besides_caption = 56

// The middle of a line, such as `     3  lidar, job `, and what follows the job's number.
data Caption { start: Size, size: Size }
data Ending { text: [u8; 16], size: Size where it <= 16 }

const endings = [Ending.new(": work\n"), Ending.new(": migration\n")]

fn Ending.new(words: Str) -> Ending {
  var text = [u8(0); 16]
  text[..words.size].copy_from(words.bytes)
  Ending { text, size: words.size }
}

// `width` is that of each time's column. There's a caption for each piece.
pub type Lines {
  width: Int where 5 <= it <= 10,
  captions: List<Caption>,
  caption_text: List<u8>,
  longest_caption: Size,
}

pub fn Lines.new(plan: Layout, width: Int) -> Lines {
  var captions = List<Caption>(), text = List<u8>()
  for core in 0..plan.core_count() {
    for piece in plan.pieces_on(core) {
      start = text.size
      add_caption(edit text, plan, piece)
      captions.push(Caption { start, size: text.size - start })
    }
  }

  text.grow_by(copy_size, 0)
  longest_caption = captions.max_by(caption => caption.size)?.size else 0
  Lines { width, captions, caption_text: text, longest_caption }
}

pub fn add_caption(edit text: List<u8>, plan: Layout, piece: Piece) {
  columns.add_number(edit text, piece.core, 2 + plan.core_width())
  text.extend("  ")
  text.extend(plan.given.names.spelling(piece.name))
  text.extend(piece.role.suffix())
  text.extend(", job ")
}

// A batch of numbers, and the characters for their last eight digits, with spaces in front.
data Column { values: [u32; batch] = [0; batch], tails: [u64; batch] = [0; batch] }

data Batch {
  starts: Column = Column {},
  ends: Column = Column {},
  jobs: Column = Column {},
  labels: [u32; batch] = [0; batch],
}

pub fn Lines.render(self, take slice: TimeSlice) -> List<u8> {
  numbers.sort_u64s(edit slice.keys)
  count = slice.keys.partition_point(key => key >> 32 < slice.limit)

  var text = List<u8>(), filled: Size = 0, runs = Batch {}
  usual_size = 3 * @width + @caption_text.size / @captions.size + 8
  text.reserve_exact(count * usual_size + batch * most_besides_caption)
  for first in 0..count by batch {
    size = min(count - first, batch)
    runs.gather(slice.keys[first..first + size], slice.runs, edit slice.cursors)
    runs.starts.spell()
    runs.ends.spell()
    runs.jobs.spell()
    text.grow_to(filled + size * (@longest_caption + most_besides_caption), 0)
    filled += @write(edit text[filled..], runs, size)
  }

  text.truncate(filled)
  text
}

fn Batch.gather(edit self, keys: [u64], all: [lockstep.Runs], edit cursors: [Cursor]) {
  require keys.size <= batch

  for index, key in keys {
    edit cursor = cursors[u32.wrap(key)]
    runs = all[cursor.at / lane_count]
    lane = cursor.at % lane_count
    cursor.at += cursor.stride
    @starts.values[index] = u32(key >> 32)
    @ends.values[index] = runs.ends[lane]
    @jobs.values[index] = runs.jobs[lane]
    @labels[index] = runs.labels[lane]
  }
}

// Writes a batch's lines, and returns how many bytes they took.
simd fn Lines.write(self, edit text: [u8], runs: Batch, size: Size) -> Size {
  if @width > 8 or @longest_caption > copy_size {
    @write_as(edit text, runs, size, is_wide: true)
  } else {
    @write_as(edit text, runs, size, is_wide: false)
  }
}

// Only if `is_wide` can a number have more than eight digits, or a caption be longer than a copy.
inline fn Lines.write_as(self, edit text: [u8], runs: Batch, size: Size, is_wide: Bool) -> Size {
  require size <= batch

  (width, captions, caption_text) = (@width, @captions[..], @caption_text[..])
  var at: Size = 0
  for index in 0..size {
    label = runs.labels[index]
    caption = captions[label / 2]
    edit front = text[at..at + 64]
    runs.starts.put(edit front[..16], index, width, is_wide)
    front.store_le16(width, 0x2020)
    runs.ends.put(edit front[width + 2..width + 18], index, width, is_wide)
    times_size = 2 * width + 2
    front[times_size..times_size + copy_size].copy_from(
      caption_text[caption.start..caption.start + copy_size]
    )
    at += times_size
    if is_wide and caption.size > copy_size {
      text[at..at + caption.size].copy_from(
        caption_text[caption.start..caption.start + caption.size]
      )
    }

    at += caption.size
    edit back = text[at..at + 32]
    digits = runs.jobs.digit_count(index, is_wide)
    runs.jobs.put(edit back[..16], index, digits, is_wide)
    ending = endings[label % 2]
    back[digits..digits + 16].copy_from(ending.text)
    at += digits + ending.size
  }

  at
}

// Writes a number as `count` characters.
inline fn Column.put(self, edit text: [u8], index: Size, count: Int, is_wide: Bool) {
  if is_wide and count > 8 {
    head = @values[index] / 100_000_000
    text.store_le32(0, heads[head] >> (96 - 8 * count))
    text.store_le64(count - 8, @tails[index] | if head > 0 { digit_bits } else { 0 })
  } else {
    text.store_le64(0, @tails[index].rotate_left(8 * count))
  }
}

// The characters for any digits of a u32 before its last eight.
const heads: List<u32> = List.filled_by(43, head => {
  spelled = if head > 0 { "{head}" } else { "" }
  spelled.pad_start(4).bytes.load_le32(0)
})

// A digit has this bit, and a space doesn't.
const digit_bits: u64 = 0x1010_1010_1010_1010

inline fn Column.digit_count(self, index: Size, is_wide: Bool) -> Int {
  if is_wide and @values[index] >= 100_000_000 { return 9 + Int(@values[index] >= 1_000_000_000) }
  8 - ((@tails[index] & digit_bits).trailing_zeros() >> 3)
}

// Each stage halves the numbers, so that twice as many fit in a vector.
simd fn Column.spell(edit self) {
  for first in 0..batch by lane_count {
    var fours = [u16(0); 2 * lane_count]
    var pairs = [u16(0); 4 * lane_count]
    var digits = [u8(0); 8 * lane_count]
    for k in 0..lane_count {
      fours[2 * k] = u16(@values[first + k] / 10_000 % 10_000)
      fours[2 * k + 1] = u16(@values[first + k] % 10_000)
    }

    for k in 0..2 * lane_count {
      pairs[2 * k] = fours[k] / 100
      pairs[2 * k + 1] = fours[k] % 100
    }

    for k in 0..4 * lane_count {
      digits[2 * k] = u8(pairs[k] / 10)
      digits[2 * k + 1] = u8(pairs[k] % 10)
    }

    for k in 0..lane_count { @tails[first + k] = columns.padded(digits.load_le64(8 * k)) }
  }
}
