import random
import ./kit { Element, Stick }
import ./matching { Matching }
import ./plain
import ./side

// Each ball stands for the atom in its own position.
fn steps_for(start: Str, target: Str) -> List<Step> {
  (from, to) = (side.parse(start), side.parse(target))
  matching = Matching.of(List.filled_by(from.model.balls.size, ball => Size(ball)))
  in_order(Card(from.model, to.model, matching else panic("not a matching")), to)
}

fn pull(molecule: Size, a: Size, b: Size) -> Step {
  Step { molecule, move: :pull(Stick.between(a, b)) }
}

fn add(molecule: Size, a: Size, b: Size) -> Step {
  Step { molecule, move: :add(Stick.between(a, b)) }
}

test "a pull between two molecules goes to the first, and one that needs no step has none" {
  expect steps_for("[C] + [C][C] + [C][C] + [C]", "[C][C] + 2 [C] + [C][C]")
    == [pull(0, 1, 2), add(0, 0, 1), pull(2, 3, 4), add(3, 4, 5)]
}

const pieces: List<Text> = ["[C]", "[O]", "[H]", "[C]#[C]", "[C]1[C]O1", "[C]=O", "oxygen", "water"]

// The start is any model of the target's balls, and the matching is any that fits.
fn random_rebuild(edit rng: random.Rng) -> (Card, Side) {
  var terms = plain.Terms()
  for _ in 0..1 + rng.below(6) {
    terms.push((1 + rng.below(2), pieces[rng.below(pieces.size)]))
  }

  target = side.parse(plain.written(terms))
  start = plain.random_model(target.model.balls, edit rng)

  var free = List.filled_by(start.balls.size, atom => Size(atom)), atom_of = List<Size>()
  rng.shuffle(edit free)
  for ball in start.balls {
    at = free.find_where(atom => target.model.balls[atom] == ball) else panic("no atom is left")
    atom_of.push(free.remove(at))
  }

  (Card(start, target.model, Matching.of(atom_of) else panic("not a matching")), target)
}

// Each molecule in turn takes the moves that touch its balls, from those that are left.
fn plain_order(card: Card, target: Side) -> List<Step> {
  var left = copy card.moves, steps = List<Step>()
  for at, molecule in target.molecules {
    balls = card.matching.ball_of[molecule.first..molecule.end]
    own = left.filter(move => balls.has(move.stick().low) or balls.has(move.stick().high))
    left.retain(move => not own.has(move))
    for move in own.filter(move => move is :pull(_)) + own.filter(move => move is :add(_)) {
      steps.push(Step { molecule: at, move })
    }
  }

  steps
}

test "each molecule takes the moves that touch it and are left, pulls first" {
  var rng = random.new(each(0..300))
  (card, target) = random_rebuild(edit rng)
  expect in_order(card, target) == plain_order(card, target)
}
