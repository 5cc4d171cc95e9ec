// Why a tournament's root is its earliest slot.
part of tournament

spec fn is_played(keys: [Int], at: Int) -> Bool {
  1 <= at and 2 * at + 1 < keys.size and keys[at] == min(keys[2 * at], keys[2 * at + 1])
}

spec fn is_tree(keys: [Int]) -> Bool {
  keys.size >= 4 and keys.size % 2 == 0 and every at in 1..keys.size / 2 { is_played(keys, at) }
}

// A key that has never been set is Int.max_value().
spec fn is_key(key: Int, slot: Int, slot_bits: SlotBits) -> Bool {
  key >= 0 and (slot_bits == 0 or key == Int.max_value() or key % (1 << slot_bits) == slot)
}

proof fn root_is_least(keys: [Int], at: Int) {
  require is_tree(keys), 1 <= at < keys.size
  claim keys[1] <= keys[at]
  decreases at

  if at > 1 { root_is_least(keys, at / 2) }
}

// The leaf that a key came from.
spec fn source(keys: [Int], at: Int) -> Int {
  require is_tree(keys), 1 <= at < keys.size
  claim keys.size / 2 <= result < keys.size, keys[result] == keys[at]
  decreases keys.size - at

  if at >= keys.size / 2 { return at }
  source(keys, if keys[2 * at] == keys[at] { 2 * at } else { 2 * at + 1 })
}

proof fn root_is_earliest(all: Tournament) {
  claim every slot in 0..all.keys.size / 2 {
    all.keys[1] <= all.keys[all.keys.size / 2 + slot]
  } by {
    root_is_least(all.keys, all.keys.size / 2 + slot)
  }

  claim every slot in 0..all.size { all.keys[1] / (1 << all.slot_bits) <= all.time_of(slot) }
}
