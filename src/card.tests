import ./kit { Element }

fn model(balls: [Element], pairs: [(Size, Size)]) -> Model {
  Model.of(balls, pairs.map(((a, b)) => Stick.between(a, b)))
}

fn moves_for(start: Model, target: Model, atom_of: [Size]) -> List<Move> {
  Card(start, target, Matching.of(atom_of) else panic("not a matching")).moves
}

test "a full ball is emptied before it's refilled" {
  balls: List<Element> = [:hydrogen, :hydrogen, :chlorine, :chlorine]
  expect moves_for(model(balls, [(0, 1), (2, 3)]), model(balls, [(0, 2), (1, 3)]), [0, 1, 2, 3])
    == [
      :pull(Stick.between(0, 1)),
      :pull(Stick.between(2, 3)),
      :add(Stick.between(0, 2)),
      :add(Stick.between(1, 3)),
    ]
}

test "a triple bond becomes a single one by two pulls" {
  stick = Stick.between(0, 1)
  triple = Model.of([:carbon, :nitrogen], [stick, stick, stick])
  single = Model.of([:nitrogen, :carbon], [stick])
  expect moves_for(triple, single, [1, 0]) == [:pull(stick), :pull(stick)]
}

test "the same model in another order takes no moves" {
  start = model([:oxygen, :hydrogen, :hydrogen], [(0, 1), (0, 2)])
  target = model([:hydrogen, :hydrogen, :oxygen], [(1, 2), (0, 2)])
  expect moves_for(start, target, [2, 0, 1]).is_empty()
}
