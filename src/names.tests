import random

test "a name is refused only if it's taken, however far the table has grown" {
  var rng = random.new(1), unique = UniqueNames.new(), added = Map<Text, Name>()
  for _ in 0..2000 {
    spelling = "{"long_".repeat(rng.below(4))}{rng.below(500)}"
    name = unique.add(spelling)
    expect (name is none) == added.has(spelling)
    if name is some(new_name) { added[spelling] = new_name }
  }

  all = unique.finish()
  for spelling, name in added { expect all.text(name) == spelling }
}

test "a name isn't refused just for having a known hash" {
  var unique = UniqueNames.new()
  expect unique.add("aba") is not none
  expect insert(edit unique.hashes, hash("a"))
  expect unique.add("a") is not none
}
