// Whether the tasks need more time than all of the cores have, however they're placed.
import big { Integer }
import ./demand { Load, Span, is_cycle, product, share_of, total_share, whole_core }
import ./workload { CoreCount, Task }

part proofs/total_load

// A share of `work / time` cores.
data Fraction { work: Integer, time: Integer }

// The sum of cost over period is more than the number of cores. Both sides are multiplied by the
// product of the periods, so nothing is rounded.
pub spec fn is_too_much(tasks: [Task], cores: Int) -> Bool {
  loads = task_loads(tasks)
  work_in(loads, product(loads)) > cores * product(loads)
}

spec fn task_loads(tasks: [Task]) -> [Load] { tasks.map(task => task.load) }

// The length has to be a multiple of every period.
spec fn work_in(loads: [Load], length: Int) -> Int {
  loads.sum(load => length / load.period * load.cost)
}

pub fn exceeds(tasks: [Task], cores: CoreCount) -> Bool {
  claim result == is_too_much(tasks, cores)

  // It never rules out tasks that could be run: in one span, more is due than all the cores can do.
  spec all = task_loads(tasks)
  spec length = product(all)
  claim if result { demand.demand(all, length) > cores * length } by { work_is_due(all, length) }

  proof demand.product_is_cycle(all)
  proof shares_bound_work(all, length)

  // Rounding takes less than 1 from each share. Only if that could matter are they added exactly.
  spare = whole_core * cores - tasks.sum(task => task.load.share())
  prove spare == whole_core * cores - total_share(all)
  if spare < 0 { return true }
  if spare >= tasks.size { return false }

  var loads = tasks.map(task => task.load)
  loads.sort_by_int(load => load.period)
  groups = loads.chunks_by(load => load.period)
  total = add_up(groups)
  proof permutation_sum(loads, all, load => length / load.period * load.cost)
  proof groups_hold_all(loads, length)
  prove total.is_share(work_of_groups(groups, Span { ticks: length }.ticks), length)
  proof compares_alike(total, work_in(all, length), length, cores)
  total.work.compare(total.time.mul_int(cores)) > 0
}

// Adds the two halves' sums. Adding one group at a time would take quadratic time, since a whole
// file can have far more unrelated periods than one core does.
fn add_up(groups: [[Load]]) -> Fraction {
  proved require not groups.is_empty(), every group in groups { has_one_period(group) }
  claim every length: Span {
    if every group in groups { is_cycle(group, length.ticks) } {
      result.is_share(work_of_groups(groups, length.ticks), length.ticks)
    }
  }

  if groups is [only] { return in_lowest_terms(only) }
  (first, second) = (groups[..groups.size / 2], groups[groups.size / 2..])
  (left, right) = (add_up(first), add_up(second))
  sum = Fraction {
    work: left.work.mul(right.time).add(right.work.mul(left.time)),
    time: left.time.mul(right.time),
  }

  prove every length: Span {
    if every group in groups { is_cycle(group, length.ticks) } {
      sum.is_share(work_of_groups(groups, length.ticks), length.ticks)
    }
  } by {
    shares_add(
      left,
      work_of_groups(first, length.ticks),
      right,
      work_of_groups(second, length.ticks),
      sum,
      length.ticks,
    )
  }

  sum
}

// Loads with one period often come to a whole core or a simple part of one, and then that period
// needn't make the sum's numbers any longer.
fn in_lowest_terms(group: [Load]) -> Fraction {
  proved require has_one_period(group)
  claim every length: Span {
    if is_cycle(group, length.ticks) { result.is_share(work_in(group, length.ticks), length.ticks) }
  } by {
    work_of_one_period(group, group[0].period, length.ticks)
  }

  period = group[0].period
  cost = group.sum(load => i128(load.cost))
  shared = period.gcd(Int(cost % period))
  prove cost % shared == 0
  Fraction { work: Integer.from_i128(cost / shared), time: Integer.from_int(period / shared) }
}
