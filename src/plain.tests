// Slow, obvious versions for the tests to compare with, and models to try them on.
import random
import ./kit { Element, HoleCount, Holes, Model, Stick }
import ./names { Names }
import ./side { Side }
import ./terms

// Tries every way to give each ball an atom of its element.
pub fn fewest_moves(start: Model, target: Model) -> Int {
  var atom_of = List<Int>()
  fewest_from(start, target, bond_table(start), bond_table(target), edit atom_of)
}

fn fewest_from(
  start: Model,
  target: Model,
  have: [List<Int>],
  want: [List<Int>],
  edit atom_of: List<Int>,
) -> Int {
  ball = atom_of.size
  if ball == start.balls.size { return 0 }

  var fewest = Int.max_value()
  for atom, element in target.balls {
    if element != start.balls[ball] or atom_of.has(atom) { continue }
    var moves = 0
    for other, other_atom in atom_of { moves += (have[ball][other] - want[atom][other_atom]).abs() }
    atom_of.push(atom)
    fewest = min(fewest, moves + fewest_from(start, target, have, want, edit atom_of))
    _ = atom_of.pop()
  }

  fewest
}

// Lists every way to give each of `ours` its own one of `theirs`, of the same element.
pub fn pairings(ours: [Element], theirs: [Element]) -> List<List<Size>> {
  var found: List<List<Size>> = [[]]
  for element in ours {
    var longer = List<List<Size>>()
    for pairing in found {
      for at, other in theirs {
        if other == element and not pairing.has(at) { longer.push(pairing + [at]) }
      }
    }

    found = longer
  }

  found
}

// The old module's rule. Each ball in turn takes the free atom of its element that keeps the most
// sticks to earlier balls. A tie goes to the atom whose neighbors are most alike, then to the
// first.
pub fn neighbor_matching(start: Model, target: Model) -> List<Size> {
  have = bond_table(start)
  want = bond_table(target)
  var atom_of = List<Size>()
  for ball, element in start.balls {
    var choices = List<(Int, Int, Size)>()
    for atom, its_element in target.balls {
      if its_element != element or atom_of.has(atom) { continue }
      var kept = 0
      for other, other_atom in atom_of { kept += min(have[ball][other], want[atom][other_atom]) }
      unlike = Element.all.sum(far => {
        (sticks_to(far, start, have[ball]) - sticks_to(far, target, want[atom])).abs()
      })

      choices.push((-kept, unlike, atom))
    }

    atom_of.push(choices.sorted()[0].2)
  }

  atom_of
}

fn sticks_to(element: Element, model: Model, bonds: [Int]) -> Int {
  var total = 0
  for far, sticks in bonds {
    if model.balls[far] == element { total += sticks }
  }

  total
}

fn bond_table(model: Model) -> List<List<Int>> {
  var bonds = List.filled(model.balls.size, List.filled(model.balls.size, 0))
  for stick in model.sticks {
    bonds[stick.low][stick.high] += 1
    bonds[stick.high][stick.low] += 1
  }

  bonds
}

pub fn all_with_holes(count: HoleCount) -> Holes {
  var holes = Holes()
  for element in Element.all { holes.set(element, count) }
  holes
}

// Reads a side for a kit whose balls all have `count` holes.
pub fn model_with_holes(text: Str, count: HoleCount) -> Model {
  holes = all_with_holes(count)
  Side.of(terms.parse(text, holes, Names()), holes).model
}

// Shuffles the balls, and pushes sticks into them at random.
pub fn random_model(parts: [Element], edit rng: random.Rng, holes: Holes = Holes()) -> Model {
  var balls = copy parts, sticks = List<Stick>()
  rng.shuffle(edit balls)
  var free = balls.map(ball => Int(holes.in_ball(ball)))
  for _ in 0..rng.below(4 * balls.size) {
    a = rng.below(balls.size)
    b = rng.below(balls.size)
    if a == b or free[a] == 0 or free[b] == 0 { continue }
    sticks.push(Stick.between(a, b))
    free[a] -= 1
    free[b] -= 1
  }

  Model.of(balls, sticks, holes) catch _ { panic("only free holes are used") }
}

// Makes one random model of `parts`, and sets `copies` of it side by side.
pub fn repeated_model(parts: [Element], copies: Int, edit rng: random.Rng) -> Model {
  piece = random_model(parts, edit rng)
  var balls = List<Element>(), sticks = List<Stick>()
  for _ in 0..copies {
    for stick in piece.sticks {
      sticks.push(Stick.between(balls.size + stick.low, balls.size + stick.high))
    }

    balls.extend(piece.balls)
  }

  Model.of(balls, sticks) catch _ { panic("each copy fits its own holes") }
}

// The same model, with its balls in any order.
pub fn shuffled(model: Model, edit rng: random.Rng) -> Model {
  var places = List.filled_by(model.balls.size, ball => Size(ball)), balls = copy model.balls
  rng.shuffle(edit places)
  for ball, element in model.balls { balls[places[ball]] = element }
  sticks = model.sticks.map(stick => Stick.between(places[stick.low], places[stick.high]))
  Model.of(balls, sticks) catch _ { panic("each ball keeps its sticks") }
}

// A side's terms, each with its count and its molecule.
pub type Terms = List<(Int, Text)>

const rebuilds: List<(Terms, Terms)> = [
  ([(1, "CCO")], [(1, "OCC")]),
  ([(1, "butane")], [(1, "isobutane")]),
  ([(1, "fructose")], [(1, "glucose")]),
  ([(1, "nitrogen")], [(2, "[N]")]),
  ([(3, "ethyne")], [(1, "benzene")]),
  ([(2, "hydrogen"), (1, "oxygen")], [(2, "water")]),
  ([(2, "[Na]"), (2, "water")], [(2, "[Na]O"), (1, "hydrogen")]),
  ([(1, "butane"), (1, "OCCO")], [(1, "propane"), (1, "OCCCO")]),
  ([(1, "acetic acid"), (1, "ethanol")], [(1, "ethyl acetate"), (1, "water")]),
]

// Mixes one rebuild with up to two of another, and writes each side's terms in any order. The two
// sides have the same balls, and their counts have no common divisor.
pub fn random_single_lesson(edit rng: random.Rng) -> (Terms, Terms) {
  var start = Terms(), target = Terms()
  for times in [1, rng.below(3)] {
    if times == 0 { continue }
    (from, to) = rebuilds[rng.below(rebuilds.size)]
    start.append(repeated(from, times))
    target.append(repeated(to, times))
  }

  rng.shuffle(edit start)
  rng.shuffle(edit target)
  if rng.below(2) == 0 { (start, target) } else { (target, start) }
}

// Each is one molecule written in two ways. Some are in the rebuilds too.
const spares: List<(Text, Text)> = [
  ("water", "[OH2]"),
  ("glucose", "OCC1OC(O)C(O)C(O)C1O"),
  ("aspirin", "Aspirin"),
  ("C1CC1O", "C1CC(O)1"),
]

// Adds the same molecules to both sides, anywhere among their terms.
pub fn with_spares(take start: Terms, take target: Terms, edit rng: random.Rng) -> (Terms, Terms) {
  for _ in 0..1 + rng.below(3) {
    (name, other_name) = spares[rng.below(spares.size)]
    count = 1 + rng.below(3)
    start.insert(rng.below(start.size + 1), (count, name))
    target.insert(rng.below(target.size + 1), (count, other_name))
  }

  (start, target)
}

// Says, for each molecule of a side, which one of the other side it's a spare with. The last two
// that match are paired, then the two before them, and so on until one side has no more.
pub fn spare_partners(terms: Terms, others: Terms) -> List<Size?> {
  (ours, theirs) = (structures(terms), structures(others))
  List.filled_by(ours.size, at => {
    from_end = ours[at..].count(later => later == ours[at])
    alike =
      List.filled_by(theirs.size, other => Size(other)).filter(other => theirs[other] == ours[at])
    if from_end <= alike.size { alike[alike.size - from_end] } else { none }
  })
}

fn structures(terms: Terms) -> List<(List<Element>, List<List<Int>>)> {
  terms.flat_map(((count, name)) => {
    model = (side.parse(name) catch _ { panic("not a molecule") }).model
    List.filled(count, (model.balls, bond_table(model)))
  })
}

pub fn without_spares(terms: Terms, others: Terms) -> Terms {
  partners = spare_partners(terms, others)
  var rest = Terms(), first = 0
  for (count, name) in terms {
    left = partners[first..first + count].count(partner => partner is none)
    if left > 0 { rest.push((left, name)) }
    first += count
  }

  rest
}

pub fn repeated(terms: Terms, times: Int) -> Terms {
  terms.map(((count, name)) => (count * times, name))
}

pub fn divided(terms: Terms, divisor: Int) -> Terms {
  terms.map(((count, name)) => (count / divisor, name))
}

pub fn written(terms: Terms) -> Text { terms.map(((count, name)) => "{count} {name}").join(" + ") }

pub fn side_of(terms: Terms) -> Side { side.parse(written(terms)) }
