import ./samples { load, one_core }

fn core_with(loads: [Load]) -> Core { one_core(loads).cores[0] }

test "an answer is only recalled for the same loads, extra load and effort" {
  (a, b, other, extra) = (load(1, 9, 10), load(1, 5, 20), load(2, 5, 20), load(1, 4, 8))
  var notes = Notebook.new()
  for core in [core_with([a]), core_with([a, b])] {
    notes.note_verdict(3, core, extra, 100, :fits)
    notes.note_no_overload(3, core, extra, 100)
  }

  (index, loads, asked, effort, is_known) = each(
    (3, [a].list(), extra, 100, true),
    (3, [a, b].list(), extra, 100, true),
    (3, [a, other].list(), extra, 100, false),
    (3, [a, b, b].list(), extra, 100, false),
    (3, [a, b].list(), other, 100, false),
    (3, [a, b].list(), extra, 99, false),
    (2, [a, b].list(), extra, 100, false),
  )

  expect (notes.verdict(index, core_with(loads), asked, effort) is some(:fits)) == is_known
  expect notes.has_no_overload(index, core_with(loads), asked, effort) == is_known
}

test "when a core gets other loads, only the tests from before those are kept" {
  (a, b, other, extra) = (load(1, 9, 10), load(1, 5, 20), load(2, 5, 20), load(1, 4, 8))
  var notes = Notebook.new()
  for core in [core_with([a]), core_with([a, b])] {
    notes.note_verdict(0, core, extra, 100, :fits)
    notes.note_no_overload(0, core, extra, 100)
  }

  notes.note_verdict(0, core_with([a, other]), b, 100, :fits)
  expect notes.verdict(0, core_with([a]), extra, 100) == Verdict.fits
  expect notes.has_no_overload(0, core_with([a]), extra, 100)
  for core in [core_with([a, b]), core_with([a, other])] {
    expect notes.verdict(0, core, extra, 100) is none
    expect not notes.has_no_overload(0, core, extra, 100)
  }
}
