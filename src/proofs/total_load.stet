// Why the rounded shares, and the exact sum in any order, say the same as the plain sum.
part of total_load

// The fraction is `work / length`.
spec fn Fraction.is_share(self, work: Int, length: Int) -> Bool {
  @time.value() > 0 and @work.value() * length == work * @time.value()
}

spec fn has_one_period(group: [Load]) -> Bool {
  group.size > 0 and every load in group { load.period == group[0].period }
}

spec fn work_of_groups(groups: [[Load]], length: Int) -> Int {
  groups.sum(group => work_in(group, length))
}

proof fn shares_bound_work(loads: [Load], length: Int) {
  require is_cycle(loads, length)
  claim total_share(loads) * length <= work_in(loads, length) * whole_core
  claim work_in(loads, length) * whole_core <= (total_share(loads) + loads.size) * length

  if loads.last() is some(last) {
    shares_bound_work(loads[..loads.size - 1], length)

    // The last load's true share is between its rounded one and the next.
    spec jobs = length / last.period
    mul_monotonic(share_of(last) * last.period, whole_core * last.cost, jobs)
    mul_monotonic(whole_core * last.cost, (share_of(last) + 1) * last.period, jobs)
  }
}

proof fn groups_hold_all(loads: [Load], length: Int) {
  spec groups = loads.chunks_by(load => load.period)
  claim every group in groups { has_one_period(group) }
  claim if is_cycle(loads, length) {
    every group in groups { is_cycle(group, length) }
  }

  claim work_of_groups(groups, length) == work_in(loads, length)

  sum_by_pieces(loads, groups, load => length / load.period * load.cost)
}

proof fn work_of_one_period(loads: [Load], period: Int, length: Int) {
  require every load in loads { load.period == period }, period >= 1
  claim work_in(loads, length) == length / period * loads.sum(load => i128(load.cost))

  if not loads.is_empty() { work_of_one_period(loads[..loads.size - 1], period, length) }
}

proof fn shares_add(
  a: Fraction,
  a_work: Int,
  b: Fraction,
  b_work: Int,
  sum: Fraction,
  length: Int,
) {
  require a.is_share(a_work, length), b.is_share(b_work, length)
  require sum.work.value() == a.work.value() * b.time.value() + b.work.value() * a.time.value()
  require sum.time.value() == a.time.value() * b.time.value()
  claim sum.is_share(a_work + b_work, length)
}

proof fn compares_alike(share: Fraction, work: Int, length: Int, cores: Int) {
  require share.is_share(work, length), length >= 1
  claim (share.work.value() > share.time.value() * cores) == (work > cores * length)
}

proof fn work_is_due(loads: [Load], length: Int) {
  require is_cycle(loads, length)
  claim demand.demand(loads, length) == work_in(loads, length)

  if not loads.is_empty() { work_is_due(loads[..loads.size - 1], length) }
}
