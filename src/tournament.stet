// Keeps a time for each of a fixed number of slots, and finds the earliest. A tie goes to the
// lowest slot. Unlike a heap, it takes no branch that depends on the times.

// Each key is the lesser of its two children, and the slots are the second half. A key has its slot
// in its low bits, unless the times need them all.
pub type Tournament {
  keys: List<Int>,
  slot_bits: Int where 0 <= it < 63,
  pub readonly forever: Int,
}

// Every slot starts at `forever`, which is after `latest`.
pub fn Tournament.new(slots: Size, latest: Int) -> Tournament {
  levels = max(slots - 1, 1).bit_width()
  slot_bits = if latest.bit_width() + levels < 63 { levels } else { 0 }
  Tournament {
    keys: List.filled(2 << levels, Int.max_value()),
    slot_bits,
    forever: Int.max_value() >> slot_bits,
  }
}

pub inline fn Tournament.set(edit self, slot: Size, time: Int) {
  edit keys = @keys[..]
  var at = keys.size / 2 + slot, key = (time << @slot_bits) | (slot & ((1 << @slot_bits) - 1))
  while at > 1 {
    keys[at] = key
    key = min(key, keys[at ^ 1])
    at >>= 1
  }

  keys[1] = key
}

pub inline fn Tournament.earliest(self) -> Int { @keys[1] >> @slot_bits }

// Some slot has to be before `forever`.
pub inline fn Tournament.winner(self) -> Size {
  if @slot_bits > 0 { return @keys[1] & ((1 << @slot_bits) - 1) }
  var at = 1
  while at < @keys.size / 2 { at = 2 * at + Int(@keys[2 * at] != @keys[1]) }
  at - @keys.size / 2
}
