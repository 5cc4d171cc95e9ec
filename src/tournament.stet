// Keeps a time for each of a fixed number of slots, and finds the earliest. A tie goes to the
// lowest slot. Unlike a heap, it takes no branch that depends on the times.
part proofs/tournament

type SlotBits = Int where 0 <= it < 63

// Each key is the lesser of its two children, and the slots are the second half. A key has its slot
// in its low bits, unless the times need them all.
pub type Tournament {
  keys: List<Int>,
  slot_bits: SlotBits,
  pub readonly size: Size,
  pub readonly forever: Int,
}
  claim is_tree(@keys),
    @size <= @keys.size / 2,
    @slot_bits == 0 or @keys.size / 2 == 1 << @slot_bits
  claim any levels in 1..63 { @keys.size / 2 == 1 << levels }
  claim @forever == Int.max_value() / (1 << @slot_bits)
  claim every slot in 0..@keys.size / 2 { is_key(@keys[@keys.size / 2 + slot], slot, @slot_bits) }
  claim every at in @keys.size / 2 + @size..@keys.size { @keys[at] == Int.max_value() }

pub spec fn Tournament.time_of(self, slot: Int) -> Int {
  opaque

  (@keys.get(@keys.size / 2 + slot) else 0) / (1 << @slot_bits)
}

// Every slot starts at `forever`, which is after `latest`.
pub fn Tournament.new(slots: Size, latest: Int) -> Tournament {
  claim result.size == slots, every slot in 0..slots { result.time_of(slot) == result.forever }
  claim if 0 <= latest < Int.max_value() { latest < result.forever }

  levels = max(slots - 1, 1).bit_width()
  slot_bits = if latest.bit_width() + levels < 63 { levels } else { 0 }
  Tournament {
    keys: List.filled(2 << levels, Int.max_value()),
    slot_bits,
    size: slots,
    forever: Int.max_value() >> slot_bits,
  }
}

pub inline fn Tournament.set(edit self, slot: Size, time: Int) {
  proved require slot < @size, 0 <= time <= @forever
  claim every other in 0..@size {
    @time_of(other) == if other == slot { time } else { (old self).time_of(other) }
  }

  key = (time << @slot_bits) | (slot & ((1 << @slot_bits) - 1))
  prove key / (1 << @slot_bits) == time, is_key(key, slot, @slot_bits)
  replay(edit @keys[..], slot, key)
}

// Plays each match again, from a slot up to the root.
inline fn replay(edit keys: [Int], slot: Size, new_key: Int) {
  proved require is_tree(keys), slot < keys.size / 2
  claim is_tree(keys)
  claim every leaf in keys.size / 2..keys.size {
    keys[leaf] == if leaf == keys.size / 2 + slot { new_key } else { (old keys)[leaf] }
  }

  var at = keys.size / 2 + slot, key = new_key
  while at > 1 {
    invariant 1 <= at < keys.size
    invariant every other in 1..keys.size / 2 {
      other == at / 2 or is_played(keys.with_item_at(at, key), other)
    }

    invariant every leaf in keys.size / 2..keys.size {
      keys.with_item_at(at, key)[leaf]
        == if leaf == keys.size / 2 + slot { new_key } else { (old keys)[leaf] }
    }

    keys[at] = key
    prove at ^ 1 == if at % 2 == 0 { at + 1 } else { at - 1 }
    key = min(key, keys[at ^ 1])
    at >>= 1
  }

  keys[1] = key
}

pub spec fn Tournament.is_earliest(self, time: Int) -> Bool {
  time <= @forever
    and (every slot in 0..@size { time <= @time_of(slot) })
    and (time == @forever or any slot in 0..@size { time == @time_of(slot) })
}

pub inline fn Tournament.earliest(self) -> Int {
  claim @is_earliest(result)

  proof root_is_earliest(self)
  spec slot = source(@keys, 1) - @keys.size / 2
  prove is_key(@keys[1], slot, @slot_bits), @time_of(slot) == @keys[1] >> @slot_bits
  @keys[1] >> @slot_bits
}

pub inline fn Tournament.winner(self) -> Size {
  proved require any slot in 0..@size { @time_of(slot) < @forever }
  claim result < @size, every slot in 0..@size { @time_of(result) <= @time_of(slot) }
  claim every slot in 0..result { @time_of(result) < @time_of(slot) }

  proof root_is_earliest(self)
  spec first = source(@keys, 1) - @keys.size / 2
  prove is_key(@keys[1], first, @slot_bits), @keys[1] < Int.max_value()
  if @slot_bits > 0 {
    prove every slot in 0..first { @time_of(first) < @time_of(slot) }

    prove @keys[1] & ((1 << @slot_bits) - 1) == first
    return @keys[1] & ((1 << @slot_bits) - 1)
  }

  var at = 1
  spec var depth = 0
  while at < @keys.size / 2 {
    invariant 0 <= depth < 63,
      1 << depth <= at < 2 * (1 << depth),
      at < @keys.size,
      @keys[at] == @keys[1]
    invariant 1 << depth <= @keys.size / 2
    invariant every earlier in (1 << depth)..at { @keys[earlier] > @keys[1] }

    at = 2 * at + Int(@keys[2 * at] != @keys[1])
    spec depth += 1
  }

  at - @keys.size / 2
}
