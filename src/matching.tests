type Position = Size where it <= 3

test "a matching is accepted just if it has each position once" (positions: List<Position>) {
  atom_of = positions.first_items(4).map(position => Size(position))
  expect (Matching.of(atom_of) is not none) == every atom in 0..atom_of.size { atom_of.has(atom) }
}

test "a matching fits only if it keeps every element" {
  start = Model.of([:oxygen, :hydrogen], [])
  target = Model.of([:hydrogen, :oxygen], [])
  expect Matching.of([1, 0])?.fits(start, target) == true
  expect Matching.of([0, 1])?.fits(start, target) == false
  expect Matching.of([0])?.fits(start, start) == false
}

test "the target's sticks are renumbered" {
  target = Model.of([:oxygen, :hydrogen, :hydrogen], [Stick.between(0, 1), Stick.between(0, 2)])
  expect Matching.of([1, 2, 0])?.wanted_sticks(target) == [Stick.between(2, 0), Stick.between(2, 1)]
}
