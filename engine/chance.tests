expect fraction_of(0) == 0.0
expect fraction_of(0xffff_ffff) < 1.0

test "relatives, and the particles of similar emitters, all have different ids" {
  var ids = Set<u64>()
  for (name, seed) in [("a", 0), ("a", 1), ("b", 0), ("b", 1), ("", 0)] {
    for nth in 0..100 {
      parent = child_id(emitter_id(name, u64(seed)), nth)
      ids.add(parent)
      for piece in 0..9 { ids.add(child_id(parent, piece)) }
    }
  }

  expect ids.size == 5000
}

test "the first two draws of an emitter's particles cover a square evenly" {
  var cells = [0; 16]
  for nth in 0..16_000 {
    id = child_id(emitter_id("confetti", 0), nth)
    row = Int(Between(0.0, 4.0).at(fraction_of(draw(id, 0))))
    column = Int(scatter(draw(id, 1), 4.0) + 2.0)
    cells[row * 4 + column] += 1
  }

  expect cells.all(count => 880 < count < 1120)
}
