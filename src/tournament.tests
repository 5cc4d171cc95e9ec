test "it finds the first slot with the earliest time" (changes: List<(u8, u8)>, size: u8) {
  unit = each(1, 400_000_000_000_000_000)
  var all = Tournament.new(1 + size % 20, 7 * unit)
  var times = List.filled(1 + size % 20, all.forever)
  for (slot, time) in changes {
    times[Int(slot) % times.size] = Int(time % 8) * unit
    all.set(Int(slot) % times.size, Int(time % 8) * unit)
    expect all.earliest() == times.min() and Int(all.winner()) == times.find(all.earliest())
  }
}
