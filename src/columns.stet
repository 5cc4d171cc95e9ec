// Writes the cells of a table straight into its text.

const eight_spaces: u64 = 0x2020_2020_2020_2020

// The width of a column with this heading, whose numbers go up to `largest`.
pub fn width(heading: Str, largest: Int) -> Int { max(heading.size, digit_count(largest)) }

pub fn digit_count(number: Int) -> Int { max(number, 1).ilog10() + 1 }

pub inline fn add_spaces(edit text: List<u8>, count: Int) {
  end = text.size + count
  text.put_le64(eight_spaces)
  while text.size < end { text.put_le64(eight_spaces) }
  text.truncate(end)
}

// Adds a number at the right of a cell that has room for it.
pub inline fn add_number(edit text: List<u8>, number: Int, cell: Int) {
  if number >= 100_000_000 {
    add_spaces(edit text, cell - digit_count(number))
    text.extend_number(number, 10)
    return
  }

  if cell > 8 { add_spaces(edit text, cell - 8) }
  unused = max(8 - cell, 0)
  text.put_le64(padded(digit_values(u32(number))) >> (8 * unused))
  text.truncate(text.size - unused)
}

// Spreads a number below 10^8 into a byte for each digit, with the leading one lowest.
inline fn digit_values(number: u32) -> u64 {
  fours = u64(number / 10_000) | (u64(number % 10_000) << 32)
  hundreds = ((fours * 10_486) >> 20) & 0x7f_0000_007f
  pairs = hundreds | ((fours - hundreds * 100) << 16)
  tens = ((pairs * 103) >> 10) & 0x000f_000f_000f_000f
  tens | ((pairs - tens * 10) << 8)
}

// Turns digits into characters, with spaces for the leading zeros.
pub inline fn padded(values: u64) -> u64 {
  // A number and its negation together have every bit from the lowest one up.
  shown = values | (1 << 56)
  values | eight_spaces | ((shown | (0 -% shown)) & 0x1010_1010_1010_1010)
}

// Rounds one core's percentage to tenths, exactly as `to_fixed(1)` does.
pub fn tenths(percent: F64) -> Int {
  bits = percent.bits()
  fraction_bits = 1075 - Int(bits >> 52)
  if fraction_bits > 60 { return 0 }
  mantissa = Int(bits & 0xf_ffff_ffff_ffff) | (1 << 52)
  (10 * mantissa + (1 << (fraction_bits - 1))) >> fraction_bits
}
