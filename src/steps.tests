import random
import ./kit { Element, Stick }
import ./matching { Matching }
import ./plain
import ./side

// Each ball stands for the atom in its own position.
fn steps_for(start: Str, target: Str) -> List<Step> {
  (from, to) = (side.parse(start), side.parse(target))
  matching = Matching.of(List.filled_by(from.model.balls.size, ball => Size(ball)))
  in_order(Card(from.model, to.model, matching else panic("not a matching")), to)
}

fn pull(molecule: Size, a: Size, b: Size) -> Step {
  Step { molecule, move: :pull(Stick.between(a, b)) }
}

fn add(molecule: Size, a: Size, b: Size) -> Step {
  Step { molecule, move: :add(Stick.between(a, b)) }
}

test "a pull between two molecules goes to the first, and one that needs no step has none" {
  expect steps_for("[C] + [C][C] + [C][C] + [C]", "[C][C] + 2 [C] + [C][C]")
    == [pull(0, 1, 2), add(0, 0, 1), pull(2, 3, 4), add(3, 4, 5)]
}

test "a molecule takes a later one's pull only if there's no stick for its add" {
  expect steps_for("2 [H] + oxygen", "hydrogen + 2 [O]")
    == [pull(0, 2, 3), add(0, 0, 1), pull(1, 2, 3)]

  // This target has one more stick than the start, which the hydrogen can use.
  expect steps_for("2 [H] + oxygen + 2 [C]", "hydrogen + 2 [O] + [C]=[C]")
    == [add(0, 0, 1), pull(1, 2, 3), pull(1, 2, 3), add(3, 4, 5), add(3, 4, 5)]
}

const pieces: List<Text> = ["[C]", "[O]", "[H]", "[C]#[C]", "[C]1[C]O1", "[C]=O", "oxygen", "water"]

// The start is any model of the target's balls, and the matching is any that fits. Half of the
// starts have just the target's number of sticks, since those run out most often.
fn random_rebuild(edit rng: random.Rng) -> (Card, Side) {
  var terms = plain.Terms()
  for _ in 0..1 + rng.below(6) {
    terms.push((1 + rng.below(2), pieces[rng.below(pieces.size)]))
  }

  target = plain.side_of(terms)
  start = if rng.below(2) == 0 {
    plain.random_model(target.model.balls, edit rng)
  } else {
    plain.shuffled(target.model, edit rng)
  }

  var free = List.filled_by(start.balls.size, atom => Size(atom)), atom_of = List<Size>()
  rng.shuffle(edit free)
  for ball in start.balls {
    at = free.find_where(atom => target.model.balls[atom] == ball) else panic("no atom is left")
    atom_of.push(free.remove(at))
  }

  (Card(start, target.model, Matching.of(atom_of) else panic("not a matching")), target)
}

// Each molecule in turn takes the moves that touch its balls, from those that are left.
fn plain_order(card: Card, target: Side) -> List<Step> {
  var left = copy card.moves, steps = List<Step>()
  for at, molecule in target.molecules {
    balls = card.matching.ball_of[molecule.first..molecule.end]
    own = left.filter(move => balls.has(move.stick().low) or balls.has(move.stick().high))
    left.retain(move => not own.has(move))
    for move in own.filter(move => move is :pull(_)) + own.filter(move => move is :add(_)) {
      steps.push(Step { molecule: at, move })
    }
  }

  steps
}

fn most_in_use(card: Card, steps: [Step]) -> Int {
  var in_use = card.start.sticks.size, most = in_use
  for step in steps {
    in_use += if step.move is :add(_) { 1 } else { -1 }
    most = max(most, in_use)
  }

  most
}

// Wherever the sticks run out, the next pull is moved to just before that molecule's adds.
fn plain_order_within(card: Card, target: Side, max_sticks: Size) -> List<Step> {
  var steps = plain_order(card, target)
  for done in 0..steps.size {
    if most_in_use(card, steps[..done + 1]) <= max_sticks { continue }
    molecule = steps[done].molecule
    next = steps[done..].find_where(step => step.move is :pull(_)) else panic("no pull is left")
    pulled = steps.remove(done + next)
    first_add = steps.find_where(step => step.molecule == molecule and step.move is :add(_))
    steps.insert(first_add else panic("only an add takes a stick"), Step { ..pulled, molecule })
  }

  steps
}

test "each molecule takes the moves that touch it, and later pulls only if the sticks would run out" {
  var rng = random.new(1), changed = 0
  for _ in 0..4000 {
    (card, target) = random_rebuild(edit rng)
    max_sticks = max(card.start.sticks.size, target.model.sticks.size)
    steps = in_order(card, target)
    expect steps == plain_order_within(card, target, max_sticks)
    expect most_in_use(card, steps) <= max_sticks

    usual = plain_order(card, target)
    expect (steps == usual) == (most_in_use(card, usual) <= max_sticks)
    if steps != usual { changed += 1 }
  }

  expect changed > 30
}
