// Puts a card's moves in the order that a pupil makes them, which is one molecule after another.
part proofs/steps

import ./card { Card, Move, holes_after, holes_taken, in_use_after, sticks_after }
import ./kit { Stick }
import ./side { Molecule, Side }

// A move, and the position in the target of the molecule that it's listed under.
pub data Step { molecule: Size, move: Move }

pub spec fn moves_of(steps: [Step]) -> [Move] { steps.map(step => step.move) }

// The molecule of the target that a ball ends up in.
pub spec fn home(card: Card, target: Side, ball: Int) -> Int {
  atom = card.matching.atom_of.get(ball) else return -1
  target.molecule_of.get(atom) else -1
}

// Whether it's under the first molecule that it touches. An add only touches one.
spec fn is_on_time(step: Step, card: Card, target: Side) -> Bool {
  low = home(card, target, step.move.stick().low)
  high = home(card, target, step.move.stick().high)
  step.molecule == min(low, high) and (step.move is :pull(_) or low == high)
}

// Whether it's a pull that's under an earlier molecule than any that it touches.
spec fn is_early_pull(step: Step, card: Card, target: Side) -> Bool {
  step.move is :pull(stick)
    and step.molecule < min(home(card, target, stick.low), home(card, target, stick.high))
}

// The molecules are in the target's order, and each one's pulls come before its adds.
spec fn is_ranked(steps: [Step]) -> Bool {
  every later in 0..steps.size {
    every earlier in 0..later {
      steps[earlier].molecule < steps[later].molecule
        or (steps[earlier].molecule == steps[later].molecule
          and (steps[earlier].move is :pull(_) or steps[later].move is :add(_)))
    }
  }
}

spec fn touches(stick: Stick, card: Card, molecule: Molecule) -> Bool {
  any ball in [stick.low, stick.high] {
    card.matching.atom_of.get(ball) is some(atom) and molecule.first <= atom < molecule.end
  }
}

// Whether two balls have just the target's sticks after `done` steps, and no later step moves one.
spec fn is_final(stick: Stick, card: Card, steps: [Step], done: Int) -> Bool {
  0 <= done <= steps.size
    and sticks_after(card.start.sticks, moves_of(steps[..done]), stick)
      == card.matching.wanted_sticks(card.target).count_of(stick)
    and every later in steps[done..] { later.move.stick() != stick }
}

// A molecule that would run out of sticks also takes pulls from later ones.
pub fn in_order(card: Card, target: Side) -> List<Step> {
  proved require card.target == target.model
  claim is_permutation(moves_of(result), card.moves)
  claim is_ranked(result)
  claim every step in result {
    is_on_time(step, card, target) or is_early_pull(step, card, target)
  }

  // A molecule only takes a later one's pull if it ends with every stick in use.
  claim every step in result {
    is_on_time(step, card, target)
      or card.start.sticks.size + sticks_taken_by(result, step.molecule)
        == max(card.start.sticks.size, card.target.sticks.size)
  }

  // Once a molecule's steps are done, it has exactly its bonds, and no later step touches its
  // balls.
  claim every done in 0..=result.size {
    every at, molecule in target.molecules {
      every stick: Stick {
        if (done == result.size or result[done].molecule > at) and touches(stick, card, molecule) {
          is_final(stick, card, result, done)
        }
      }
    }
  } by {
    a_molecule_is_finished(result, card, target, done, at, stick)
  }

  // No step pulls a stick that isn't there, or needs a hole that a ball doesn't have.
  claim every done in 0..=result.size {
    every stick: Stick {
      sticks_after(card.start.sticks, moves_of(result[..done]), stick) >= 0
    }
  } by {
    pulled_sticks_are_there(result, card, done, stick)
  }

  claim every done in 0..=result.size {
    every ball, element in card.start.balls {
      holes_after(card.start.sticks, moves_of(result[..done]), ball)
        <= card.start.holes.in_ball(element)
    }
  } by {
    holes_last(result, card, target, done, ball)
  }

  // No step has more sticks in use than the start or the target has.
  claim every done in 0..=result.size {
    in_use_after(card.start.sticks, moves_of(result[..done]))
      <= max(card.start.sticks.size, card.target.sticks.size)
  }

  molecule_of = card.matching.atom_of.map(atom => target.molecule_of[atom])
  prove every move in card.moves {
    if move is :add(stick) {
      home(card, target, stick.low) == home(card, target, stick.high)
    }
  } by {
    if move is :add(stick) { an_add_is_within_a_molecule(card, target, stick) }
  }

  placed = card.moves.map(move => Step { molecule: first_touched(move, molecule_of), move })
  prove moves_of(placed) == card.moves
  steps = ranked(placed)
  prove every step in steps { is_on_time(step, card, target) }
  with_early_pulls(steps, kit.sticks_needed(card.start, card.target) - card.start.sticks.size)
}

spec fn sticks_taken(steps: [Step]) -> Int {
  steps.count(step => step.move is :add(_)) - steps.count(step => step.move is :pull(_))
}

// The sticks that the molecules up to `molecule` take, less those that they free.
spec fn sticks_taken_by(steps: [Step], molecule: Int) -> Int {
  steps.count(step => step.move is :add(_) and step.molecule <= molecule)
    - steps.count(step => step.move is :pull(_) and step.molecule <= molecule)
}

spec fn is_no_later(step: Step, steps: [Step]) -> Bool {
  if step.move is :add(_) { return steps.has(step) }
  any was in steps { step.move == was.move and step.molecule <= was.molecule }
}

// The first adds use the `loose` sticks, which the lesson needs beyond the start's. Each add after
// those needs the stick of one more pull, so that pull can't wait for a later molecule than the
// add's.
fn with_early_pulls(steps: [Step], loose: Int) -> List<Step> {
  proved require is_ranked(steps) and loose >= 0 and sticks_taken(steps) <= loose
  claim is_permutation(moves_of(result), moves_of(steps))
  claim is_ranked(result)
  claim every step in result { is_no_later(step, steps) }
  claim every step in result {
    steps.has(step) or sticks_taken_by(result, step.molecule) == loose
  }

  claim every done in 0..=result.size { sticks_taken(result[..done]) <= loose }

  adds = steps.filter(step => step.move is :add(_))
  var pulls = steps.filter(step => step.move is :pull(_))
  spec late = pulls
  for at, edit pull in pulls {
    if adds.get(loose + at) is some(add) { pull.molecule = min(pull.molecule, add.molecule) }
  }

  // No move has changed, and no pull is later than it was.
  prove moves_of(pulls + adds) == moves_of(late + adds)
  proof permutation_map(late + adds, steps, step => step.move)
  prove is_ranked(adds)
  prove every step in pulls { step.move is :pull(_) }
  prove every step in adds { step.move is :add(_) }
  prove adds.size <= pulls.size + loose
  prove every k in 0..adds.size - loose { pulls[k].molecule <= adds[loose + k].molecule }
  prove every k, step in pulls { steps.has(late[k]) and is_no_later(step, steps) }
  prove every step in adds { is_no_later(step, steps) }
  prove every step in pulls + adds { is_no_later(step, steps) }

  // So the sticks last to the end of each molecule, and then to each step within it.
  prove every molecule: Int { sticks_taken_by(pulls + adds, molecule) <= loose } by {
    each_add_has_a_stick(pulls, adds, loose, molecule)
  }

  // Where a pull was moved, none of them is left over.
  prove every k, step in pulls {
    step == late[k] or sticks_taken_by(pulls + adds, step.molecule) >= loose
  } by {
    if step != late[k] { an_early_pull_is_needed(late, pulls, adds, loose, k) }
  }

  prove every step in pulls + adds {
    steps.has(step) or sticks_taken_by(pulls + adds, step.molecule) == loose
  }

  spec unranked = pulls + adds
  early = ranked(pulls + adds)
  prove every molecule: Int {
    sticks_taken_by(early, molecule) == sticks_taken_by(unranked, molecule)
  }

  prove every molecule: Int { sticks_taken_by(early, molecule) <= loose }
  prove every done in 0..=early.size { sticks_taken(early[..done]) <= loose } by {
    sticks_last(early, loose, done)
  }

  early
}

fn ranked(take steps: List<Step>) -> List<Step> {
  claim is_permutation(result, old steps) and is_ranked(result)
  claim is_permutation(moves_of(result), moves_of(old steps))

  steps.sort_by_int(step => step.rank())
  steps
}

fn first_touched(move: Move, molecule_of: [Size]) -> Size {
  min(molecule_of[move.stick().low], molecule_of[move.stick().high])
}

// A molecule's pulls come before its adds.
fn Step.rank(self) -> Int {
  2 * @molecule + if @move is :add(_) { 1 } else { 0 }
}
