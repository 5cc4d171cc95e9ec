test "a number is written at the right of its cell" (digits: u64, size: u8, spare: u8) {
  number = Int(digits >> (1 + size % 63))
  cell = "{number}".size + spare % 20
  var text: List<u8> = ['|']
  add_number(edit text, number, cell)
  expect text.utf8_lossy() == "|" + "{number}".pad_start(cell)
}

test "tenths are rounded as the library does, even beside a tie" {
  for twentieths in 0..=2001 {
    tie = F64(twentieths) / 20.0
    for percent in [tie.nextafter(0.0), tie, tie.nextafter(200.0)] {
      expect "{tenths(percent) / 10}.{tenths(percent) % 10}" == percent.to_fixed(1)
    }
  }
}
