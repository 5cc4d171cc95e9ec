import random
import ./plain
import ./samples { load }

test "no core beats the offer, and every shorter piece is shown to fit on its core" {
  var rng = random.new(1), found = 0
  for _ in 0..150 {
    var cores = Bins.new(3, 10_000)
    for _ in 0..12 {
      next = samples.unrelated_load(edit rng, 10, rng.between(150_000, 500_000))
      if cores.first_fit(next, 200) is some(core) { cores.add(core, next) }
    }

    rest = Rest.new(samples.tasks([samples.unrelated_load(edit rng, 10, 400_000)])[0], 2)
    effort = rng.between(130, 300)
    offer = longest(edit cores, rest, effort) else continue
    found += 1
    for handoff in 1..=offer.handoff {
      expect cores.cores[offer.core].verdict_on(rest.urgent_load(handoff), effort) == :fits
    }

    for index, core in cores.cores {
      rival = if index < offer.core { offer.handoff } else { offer.handoff + 1 }
      for handoff in rival..min(rival + 20, rest.load.cost) {
        expect core.verdict_on(rest.urgent_load(handoff), effort) != :fits
      }
    }
  }

  expect found >= 40
}

fn first_piece(handoff: Int, period: Int) -> Load { load(handoff, handoff, period) }

fn long_task(period: Int) -> Rest {
  Rest.new(samples.tasks([load(period, period, period)])[0], 2)
}

// The checkpoints that each first piece needs, from a handoff of 1 to the longest that fits.
fn efforts_needed(core: Core, period: Int) -> List<Int> {
  var all = List<Int>()
  while core.verdict_on(first_piece(all.size + 1, period), 1_000_000) is :fits {
    all.push(
      plain.checkpoints_needed(core, first_piece(all.size + 1, period)) else panic("it fits")
    )
  }

  all
}

test "an offer is only made at an effort that's enough for every shorter piece too" {
  var rng = random.new(1), offered = 0, uneven = 0
  for _ in 0..300 {
    period = rng.between(20, 300)
    own = List.filled_by(rng.between(1, 3), _ => samples.unrelated_load(edit rng, 4, 160_000))
    needs = efforts_needed(samples.one_core(own).cores[0], period)
    for effort in Set.of(needs.flat_map(need => [
      need - 1,
      need,
      need + 2 * max_windows,
      2 * (need + max_windows),
    ])) {
      shown = if needs.find_last_where(need => need <= effort) is some(last) { last + 1 } else { 0 }
      is_even = needs[..shown].all(need => need <= effort)
      uneven += Int(not is_even)
      var cores = samples.one_core(own)
      offer = longest(edit cores, long_task(period), max(effort, 0)) else continue
      expect offer.handoff == shown and is_even
      offered += 1
    }
  }

  expect offered >= 300 and uneven >= 3
}

test "an overload never rules out a shorter piece that fits" {
  var exact = 0
  for own_period in 2..=14 {
    for cost in 1..own_period {
      for period in 2..=14 {
        var cores = samples.one_core([load(cost, own_period - (own_period - cost) / 3, own_period)])
        best = efforts_needed(cores.cores[0], period).size
        for handoff in best + 1..period {
          (rest, hope) = (long_task(period), Offer { core: 0, handoff })
          :overloaded(some(span)) =
            scan_offer(edit cores, rest, hope, 1000).verdict else panic("it's too long")
          bound = lowered(edit cores, rest, hope, span).handoff
          expect best <= bound < handoff
          exact += Int(bound == best)
        }
      }
    }
  }

  expect exact >= 1000
}
