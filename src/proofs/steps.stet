// Why a card can be followed in the order of its steps.
part of steps

proof fn each_add_has_a_stick(pulls: [Step], adds: [Step], loose: Int, molecule: Int) {
  require every step in pulls { step.move is :pull(_) }
  require every step in adds { step.move is :add(_) }
  require is_ranked(adds), loose >= 0, adds.size <= pulls.size + loose
  require every at in 0..adds.size - loose { pulls[at].molecule <= adds[loose + at].molecule }
  claim sticks_taken_by(pulls + adds, molecule) <= loose

  // The adds up to this molecule are the first few, and each has a loose stick or its own pull.
  spec due = adds.find_where(step => step.molecule > molecule) else adds.size
  prove adds == adds[..due] + adds[due..]
  if due > loose {
    prove every step in pulls[..due - loose] { step.molecule <= molecule }
    prove sticks_taken_by(pulls, molecule) <= loose - due
  }
}

// `late` has the pulls where they were, and `pulls` has some of them moved up to their adds.
proof fn an_early_pull_is_needed(late: [Step], pulls: [Step], adds: [Step], loose: Int, at: Int) {
  require every step in pulls { step.move is :pull(_) }
  require every step in adds { step.move is :add(_) }
  require is_ranked(late), is_ranked(adds), loose >= 0, late.size == pulls.size
  require every k, step in pulls {
    step == late[k] or (loose + k < adds.size and step.molecule == adds[loose + k].molecule)
  }

  require 0 <= at < pulls.size, pulls[at].molecule < late[at].molecule
  claim sticks_taken_by(pulls + adds, pulls[at].molecule) >= loose

  // The only pulls up to this molecule are those that its adds and earlier ones need.
  spec molecule = pulls[at].molecule
  spec due = adds.find_where(step => step.molecule > molecule) else adds.size
  spec used = min(due - loose, pulls.size)
  prove sticks_taken_by(adds, molecule) >= due

  // Each pull after those is under a later molecule.
  prove every k in used..pulls.size { pulls[k].molecule > molecule }
  prove pulls == pulls[..used] + pulls[used..]

  // So the pulls up to this molecule free `used` sticks at most.
  prove sticks_taken_by(pulls, molecule) >= -used
}

// A molecule's pulls come first, so it has the most sticks in use at its start or its end.
proof fn sticks_last(steps: [Step], loose: Int, done: Int) {
  require is_ranked(steps), loose >= 0, 0 <= done <= steps.size
  require every molecule: Int { sticks_taken_by(steps, molecule) <= loose }
  claim sticks_taken(steps[..done]) <= loose

  if done == 0 { return }
  sticks_last(steps, loose, done - 1)
  spec step = steps[done - 1]
  if step.move is :add(_) { prove sticks_taken_by(steps[done..], step.molecule) >= 0 }
}

// The target has the stick, so both of its balls are in one molecule.
proof fn an_add_is_within_a_molecule(card: Card, target: Side, stick: Stick) {
  require card.target == target.model, card.moves.has(:add(stick))
  claim stick.high < card.start.balls.size
  claim home(card, target, stick.low) == home(card, target, stick.high)

  spec wanted = card.matching.wanted_sticks(card.target)
  prove wanted.has(stick)
}

spec fn is_order_of(steps: [Step], card: Card, target: Side) -> Bool {
  card.target == target.model
    and is_permutation(moves_of(steps), card.moves)
    and is_ranked(steps)
    and every step in steps {
      is_on_time(step, card, target) or is_early_pull(step, card, target)
    }
}

// The card never pulls more of a stick than the start has, so any order would do.
proof fn pulled_sticks_are_there(steps: [Step], card: Card, done: Int, stick: Stick) {
  require is_permutation(moves_of(steps), card.moves), 0 <= done <= steps.size
  claim sticks_after(card.start.sticks, moves_of(steps[..done]), stick) >= 0
}

// A ball's pulls all come before its adds, so it never holds more than it starts or ends with.
proof fn holes_last(steps: [Step], card: Card, target: Side, done: Int, ball: Int) {
  require is_order_of(steps, card, target), 0 <= done <= steps.size
  require 0 <= ball < card.start.balls.size
  claim holes_after(card.start.sticks, moves_of(steps[..done]), ball)
    <= card.start.holes.in_ball(card.start.balls[ball])

  spec made = moves_of(steps[..done])
  spec left = moves_of(steps[done..])
  prove holes_after(card.start.sticks, made + left, ball)
    == holes_after(card.start.sticks, card.moves, ball)
  if made.find_where(move => holes_taken(move, ball) > 0) is some(at) {
    prove steps[at].move is :add(_) and steps[at].molecule == home(card, target, ball)
    prove every later in done..steps.size { holes_taken(steps[later].move, ball) >= 0 }
  }
}

// Each step that touches a molecule is under that one or an earlier one.
proof fn a_molecule_is_finished(
  steps: [Step],
  card: Card,
  target: Side,
  done: Int,
  at: Int,
  stick: Stick,
) {
  require is_order_of(steps, card, target), 0 <= done <= steps.size, 0 <= at < target.molecules.size
  require done == steps.size or steps[done].molecule > at
  require touches(stick, card, target.molecules[at])
  claim is_final(stick, card, steps, done)

  prove every later in done..steps.size { steps[later].move.stick() != stick }

  spec left = moves_of(steps[done..])
  prove left.count_of(:add(stick)) == 0 and left.count_of(:pull(stick)) == 0
}
