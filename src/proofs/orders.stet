// What it means for an order to have every task once.
part of orders

pub spec fn tasks_at(tasks: [Task], positions: [Int]) -> [Task] {
  require every position in positions { 0 <= position < tasks.size }

  positions.map(position => tasks[position])
}

pub spec fn is_order(order: [Int], tasks: [Task]) -> Bool {
  (every position in order { 0 <= position < tasks.size })
    and is_permutation(order, range_list(0, tasks.size))
    and is_permutation(tasks, tasks_at(tasks, order))
}

proof fn positions_are_order(order: [Int], tasks: [Task]) {
  require is_permutation(order, range_list(0, tasks.size))
  claim is_order(order, tasks)

  if tasks.first() is some(first) {
    permutation_map(order, range_list(0, tasks.size), position => tasks.get(position) else first)
    prove range_list(0, tasks.size).map(position => tasks.get(position) else first) == tasks
    prove order.map(position => tasks.get(position) else first) == tasks_at(tasks, order)
  }
}
