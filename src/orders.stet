// Sorts the tasks into the order in which a try places them.
import sorted/numbers
import ./demand { Load }
import ./pins { Pins }
import ./workload { Task }

part proofs/orders

// The orders in which a try may place the tasks. The one that's listed first is tried first.
pub type Order = densest_first | longest_period_first

pub fn Order.positions(self, tasks: [Task]) -> List<Int> {
  claim is_order(result, tasks)

  var positions = densest_first(tasks)
  match self {
    :densest_first => {}
    :longest_period_first => positions.sort_by_int(position => -tasks[position].load.period)
  }

  positions
}

// Moves the pinned tasks to the front, in the file's order. The others keep their order.
pub fn pinned_first(take order: List<Int>, pins: Pins) -> List<Int> {
  claim is_permutation(result, old order)

  if pins.is_empty() { return order }
  end = order.size
  order.sort_by_int(position => if pins.core_of(position) is none { end } else { position })
  order
}

// The tasks that need the most of the time before their deadlines are the hardest to place. This
// returns their positions. It sorts plain numbers, which have a rounded density above the position,
// and then puts right any tasks that the rounding couldn't tell apart.
pub fn densest_first(tasks: [Task]) -> List<Int> {
  claim is_order(result, tasks)

  position_bits = tasks.size.bit_width()
  position_mask = (1 << position_bits) - 1
  var keys = List.filled_by(tasks.size, position => {
    load = tasks[position].load
    density = Int((i128(load.cost) << 62) / load.deadline)
    (-density & ~position_mask) | position
  })

  prove every position, key in keys { key & position_mask == position }
  spec unsorted = keys
  prove unsorted.map(key => key & position_mask) == range_list(0, tasks.size)
  numbers.sort_ints(edit keys)
  spec sorted_keys = keys
  spec positions = keys.map(key => key & position_mask)
  proof permutation_map(keys, unsorted, key => key & position_mask)
  var start = 0
  while start < keys.size {
    invariant 0 <= start <= keys.size, keys.size == positions.size
    invariant keys[start..] == sorted_keys[start..]
    invariant is_permutation(keys[..start], positions[..start])

    var end = start + 1
    while end < keys.size and keys[end] >> position_bits == keys[start] >> position_bits {
      end += 1
    }

    spec before = keys
    prove keys[start..end].map(key => key & position_mask) == positions[start..end]
    break_ties(edit keys[start..end], position_mask, tasks)
    prove keys[..end] == before[..start] + keys[start..end]
    prove positions[..end] == positions[..start] + positions[start..end]
    start = end
  }

  proof positions_are_order(keys, tasks)
  keys
}

// Turns keys that have one rounded density into positions, in order of the exact densities.
inline fn break_ties(edit keys: [Int], position_mask: Int, tasks: [Task]) {
  claim is_permutation(keys, (old keys).map(key => key & position_mask))

  for edit key in keys { key &= position_mask }
  if keys.size > 1 {
    keys.sort_with((a, b) => is_denser(tasks[a].load, tasks[b].load))
  }
}

fn is_denser(a: Load, b: Load) -> Bool { i128(a.cost) * b.deadline > i128(b.cost) * a.deadline }
