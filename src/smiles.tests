import random
import ./plain

// Lists each stick by its two balls, as in "C0-O1".
fn sticks_of(text: Str) -> Text {
  model = parse(text)
  model.sticks
    .map(stick => {
      "{model.balls[stick.low].symbol}{stick.low}-{model.balls[stick.high].symbol}{stick.high}"
    })
    .join(" ")
}

test "hydrogens fill each atom's usual valence" {
  expect sticks_of("O") == "O0-H1 O0-H2"
  expect sticks_of("C#N") == "C0-N1 C0-N1 C0-N1 C0-H2"
  expect sticks_of("NCl") == "N0-Cl1 N0-H2 N0-H3"
  expect sticks_of("O=S=O") == "O0-S1 O0-S1 S1-O2 S1-O2"
  expect sticks_of("O=P(F)F") == "O0-P1 O0-P1 P1-F2 P1-F3 P1-H4"
}

// Each list has the hydrogens for no other sticks, for one, and so on, until the ball is too full.
test "every atom gets SMILES' number of hydrogens, as far as its ball has holes" {
  (symbol, hydrogens) = each<(Str, List<Int>)>(
    ("C", [4, 3, 2, 1, 0]),
    ("N", [3, 2, 1, 0]),
    ("O", [2, 1, 0]),
    ("P", [3, 2, 1, 0, 1, 0]),
    ("S", [2, 1, 0, 1, 0, 1, 0]),
    ("F", [1, 0]),
    ("Cl", [1, 0]),
    ("Br", [1, 0]),
    ("I", [1, 0]),
  )
  for sticks, expected in hydrogens {
    expect parse(symbol + "(F)".repeat(sticks)).balls.count(ball => ball == :hydrogen) == expected
  }

  expect parse(symbol + "(F)".repeat(hydrogens.size)) fails :too_few_holes(_, _, _)
}

test "an atom in brackets gets just the hydrogens that it states" {
  expect sticks_of("[H][H]") == "H0-H1"
  expect sticks_of("[C]=O") == "C0-O1 C0-O1"
  expect sticks_of("[CH2][OH]") == "C0-O1 C0-H2 C0-H3 O1-H4"
  expect parse("[Ca]").balls == [:calcium]
}

test "branches nest" {
  expect sticks_of("FC(N(F)F)(Cl)Br") == "F0-C1 C1-N2 N2-F3 N2-F4 C1-Cl5 C1-Br6"
}

test "either end of a ring gives its bond, and its digit can be used again" {
  expect sticks_of(each("N=1ON1", "N1ON=1", "N=1O-N=1")) == "N0-O1 O1-N2 N0-N2 N0-N2"
  expect parse("C1CC1C1CC1").sticks.size == 17
}

test "what a kit can't show is refused" {
  expect parse(
    each("", "C=", "C()", "C(1)", "H2O", "CH4", "NaCl", "[Cu]", "[13C]", "C.C", "F/C=C/F", "Cé")
  ) fails :expected_atom
  expect parse("Cc1ccccc1") fails :aromatic
  expect parse(each("[OH-]", "[C@H](F)(Cl)Br", "[C")) fails :unclosed_bracket
  expect parse(each("C(C", "CC)")) fails :unmatched_parenthesis
  expect parse(each("C1CC", "O2")) fails :unclosed_ring
  expect parse(each("C11", "C1C1", "C=1CC#1")) fails :bad_ring
  expect parse("C#O") fails :too_few_holes(:oxygen, 2, 3)
  expect parse("[CH5]") fails :too_few_holes(:carbon, 4, 5)
}

type Letter = Size where it < 14

test "any mix of SMILES' characters is read or refused" (letters: List<Letter>) {
  text = letters.map(at => "CNOSHl[]()=#12"[at..at + 1]).join("")
  model = parse(text) catch _ { return }
  expect model.sticks.size >= model.balls.size - 1
}

test "hydrogen and the metals need brackets" {
  symbol = each("H", "Na", "K", "Mg", "Ca")
  expect parse("[{symbol}]").balls[0].symbol == symbol
  expect parse(symbol) fails :expected_atom
}

test "a ball that the usual kit lacks needs holes of its own, and brackets" {
  symbol = each("Al", "Cu", "Fe", "Si", "Zn")
  expect parse("[{symbol}]", plain.all_with_holes(1)).balls.map(ball => ball.symbol) == [symbol]
  expect parse("[{symbol}]") fails :expected_atom
  expect parse(symbol, plain.all_with_holes(6)) fails :expected_atom
}

test "holes never change a molecule's hydrogens" {
  (symbol, valences) = each<(Str, List<Int>)>(
    ("C", [4]),
    ("N", [3, 5]),
    ("O", [2]),
    ("P", [3, 5]),
    ("S", [2, 4, 6]),
    ("Cl", [1]),
  )
  for sticks in 0..=6 {
    text = symbol + "(F)".repeat(sticks)
    needed = valences.filter(valence => valence >= sticks).min() else sticks
    for count in 1..=6 {
      holes = plain.all_with_holes(count)
      if needed <= count {
        expect parse(text, holes).balls.count(ball => ball == :hydrogen) == needed - sticks
      } else {
        expect parse(text, holes) fails :too_few_holes(_, _, _)
      }
    }
  }
}

// Writes a random molecule as SMILES, and returns that with the model that it stands for.
fn random_smiles(holes: Holes, edit rng: random.Rng) -> (Text, Model) {
  var balls = List<Element>(), sticks = List<Stick>(), atoms = List<Text>()
  var free = List<Int>(), path = List<Size>()
  for atom in 0..1 + rng.below(9) {
    // Every atom opens a branch, after closing some, and always those that have no hole left.
    var before = ""
    while path.size > 1 and (free[path[path.size - 1]] == 0 or rng.below(3) == 0) {
      _ = path.pop()
      before.add(")")
    }

    if path.last() is some(parent) and free[parent] == 0 { break }
    element = if rng.below(2) == 0 {
      Element.sulfur
    } else {
      Element.all[rng.below(Element.all.size)]
    }

    balls.push(element)
    free.push(holes.in_ball(element))
    if path.last() is some(parent) {
      before.add("(" + random_bond(parent, atom, edit free, edit sticks, edit rng))
    }

    atoms.push("{before}[{element.symbol}]")
    path.push(atom)
  }

  for digit in 0..10 {
    (a, b) = (rng.below(balls.size), rng.below(balls.size))
    if a == b or free[a] == 0 or free[b] == 0 or sticks.has(Stick.between(a, b)) { continue }
    bond = random_bond(a, b, edit free, edit sticks, edit rng)
    atoms[a].add("{bond}{digit}")
    atoms[b].add("{if rng.below(2) == 0 { bond } else { "" }}{digit}")
  }

  text = atoms.join("")
  (text + ")".repeat(text.count("(") - text.count(")")), Model.of(balls, sticks, holes))
}

// Joins two balls by up to three sticks, and returns the bond's symbol.
fn random_bond(
  a: Size,
  b: Size,
  edit free: [Int],
  edit sticks: List<Stick>,
  edit rng: random.Rng,
) -> Text {
  order = 1 + rng.below(min(3, min(free[a], free[b])))
  sticks.grow_by(order, Stick.between(a, b))
  free[a] -= order
  free[b] -= order
  if order == 1 and rng.below(2) == 0 { "" } else { "-=#"[order - 1..order] }
}

test "a molecule with any branches and rings reads back as it was written" {
  var rng = random.new(7), holes = Holes()
  for element in Element.all {
    if element.usual_holes == 0 { holes.set(element, element.valence) }
  }

  for _ in 0..500 {
    (text, written) = random_smiles(holes, edit rng)
    model = parse(text, holes)
    expect model.balls == written.balls and model.sticks.sorted() == written.sticks.sorted()
  }
}
