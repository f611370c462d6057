test "a stick is the same from either end" { expect Stick.between(3, 1) == Stick.between(1, 3) }

test "a ball may have empty holes" {
  expect Model.of([:carbon, :oxygen], [Stick.between(0, 1)]).sticks.size == 1
}

test "each stick of a multiple bond takes a hole" {
  stick = Stick.between(0, 1)
  expect Model.of([:carbon, :oxygen], [stick, stick]).sticks.size == 2
  expect Model.of([:carbon, :oxygen], [stick, stick, stick]) fails TooFewHoles {
    ball: 1,
    sticks: 3,
  }
}

test "every ball has room for its usual sticks" {
  element = each(Element.all)
  expect element.usual_holes == 0 or 1 <= element.valence <= element.usual_holes
}

// The table in README.md. The proofs take the holes from `Element`, so they can't check it.
test "each ball has the holes that the README gives it" {
  rows = [
    (0, "Al Cu Fe Si Zn"),
    (1, "H F Cl Br I Na K"),
    (2, "O Mg Ca"),
    (4, "C N"),
    (5, "P"),
    (6, "S"),
  ]
  listed = rows.flat_map(((holes, symbols)) => symbols.words().map(symbol => "{symbol} {holes}"))
  expect Element.all.map(element => "{element.symbol} {Holes().in_ball(element)}").sorted()
    == listed.sorted()
}

test "the sticks between two balls make one bond, wherever they're listed" {
  (near, far) = (Stick.between(0, 1), Stick.between(1, 2))
  expect bonds_of([far, near, far])
    == [Bond { stick: near, order: 1 }, Bond { stick: far, order: 2 }]
}

test "a kit's own holes replace the table's, for just that element" {
  var holes = Holes()
  holes.set(:oxygen, 3)
  holes.set(:sulfur, 2)
  triple = List.filled(3, Stick.between(0, 1))
  expect Model.of([:carbon, :oxygen], triple, holes) succeeds
  expect Model.of([:carbon, :sulfur], triple, holes) fails TooFewHoles { ball: 1, sticks: 3 }
}
