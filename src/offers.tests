import random
import ./plain

test "no core beats the offer, and every shorter piece is shown to fit on its core" {
  var rng = random.new(1), found = 0
  for _ in 0..150 {
    var cores = Bins.new(3, 10_000)
    for _ in 0..12 {
      load = plain.unrelated_load(edit rng, 10, rng.between(150_000, 500_000))
      if cores.first_fit(load, 200) is some(core) { cores.add(core, load) }
    }

    task = plain.tasks([plain.unrelated_load(edit rng, 10, 400_000)])[0]
    effort = rng.between(130, 300)
    offer = longest(edit cores, task, effort) else continue
    found += 1
    for handoff in 1..=offer.handoff {
      expect cores.cores[offer.core].verdict_on(pieces.first_load(task, handoff), effort) == :fits
    }

    for index, core in cores.cores {
      rival = if index < offer.core { offer.handoff } else { offer.handoff + 1 }
      for handoff in rival..min(rival + 20, task.load.cost) {
        expect core.verdict_on(pieces.first_load(task, handoff), effort) != :fits
      }
    }
  }

  expect found >= 40
}
