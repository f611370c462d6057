// A lesson card: the moves that rebuild one model into another, for a given matching.
import ./kit { Model, Stick, holes_used }
import ./matching { Matching }

pub type Move = pull(Stick) | add(Stick)

pub fn Move.stick(self) -> Stick {
  match self {
    :pull(stick) | :add(stick) => stick
  }
}

// How many sticks of the same two balls as `stick` are in place once `moves` are made.
pub spec fn sticks_after(start: [Stick], moves: [Move], stick: Stick) -> Int {
  start.count_of(stick) + moves.count_of(:add(stick)) - moves.count_of(:pull(stick))
}

// How many of a ball's holes are in use once `moves` are made.
pub spec fn holes_after(start: [Stick], moves: [Move], ball: Int) -> Int {
  holes_used(start, ball) + moves.sum(move => holes_taken(move, ball))
}

pub spec fn holes_taken(move: Move, ball: Int) -> Int {
  match move {
    :pull(stick) => if stick.low == ball or stick.high == ball { -1 } else { 0 }
    :add(stick) => if stick.low == ball or stick.high == ball { 1 } else { 0 }
  }
}

// How many sticks are in use altogether once `moves` are made.
pub spec fn in_use_after(start: [Stick], moves: [Move]) -> Int {
  start.size + moves.sum(move => if move is :add(_) { 1 } else { -1 })
}

pub type Card {
  pub readonly start: Model,
  pub readonly target: Model,
  pub readonly matching: Matching,
  pub readonly moves: List<Move>,  // steps.stet puts them in the order that they're made in
}
  // Every ball stands for an atom of its own element.
  claim @matching.fits(@start, @target)

  // Following the card gives exactly the target's bonds.
  claim every stick: Stick {
    sticks_after(@start.sticks, @moves, stick) == @matching.wanted_sticks(@target).count_of(stick)
  }

  claim in_use_after(@start.sticks, @moves) == @target.sticks.size
  claim every ball in 0..@start.balls.size {
    holes_after(@start.sticks, @moves, ball) <= @start.holes.in_ball(@start.balls[ball])
  }

  // No move is undone by another, so a card is as short as its matching allows.
  claim every stick: Stick {
    @moves.count_of(:pull(stick)) == 0 or @moves.count_of(:add(stick)) == 0
  }

pub fn Card.new(start: Model, target: Model, matching: Matching) -> Card {
  require matching.fits(start, target)
  proved require start.holes == target.holes
  claim result.start == start and result.target == target and result.matching == matching

  wanted = matching.wanted_sticks(target)
  moves = moves_between(start.sticks, wanted)
  Card { start, target, matching, moves }
}

fn moves_between(have: [Stick], want: [Stick]) -> List<Move> {
  claim every stick: Stick { sticks_after(have, result, stick) == want.count_of(stick) }
  claim every stick: Stick {
    result.count_of(:pull(stick)) == 0 or result.count_of(:add(stick)) == 0
  }

  claim every ball: Int { holes_after(have, result, ball) == holes_used(want, ball) }
  claim in_use_after(have, result) == want.size

  pulls = surplus(have, want)
  adds = surplus(want, have)
  prove is_permutation(have + adds, want + pulls)

  var moves = List<Move>()
  for pulled in pulls { moves.push(:pull(pulled)) }

  for at, added in adds {
    invariant every stick: Stick {
      moves.count_of(:pull(stick)) == pulls.count_of(stick)
        and moves.count_of(:add(stick)) == adds[..at].count_of(stick)
    }

    invariant every ball: Int {
      holes_after(have, moves, ball)
        == holes_used(have, ball) - holes_used(pulls, ball) + holes_used(adds[..at], ball)
    }

    invariant in_use_after(have, moves) == have.size - pulls.size + at

    moves.push(:add(added))
  }

  moves
}

// Returns what's left of `sticks` when each of `others` has canceled one that's the same.
fn surplus(sticks: [Stick], others: [Stick]) -> List<Stick> {
  claim every stick: Stick {
    result.count_of(stick) == max(sticks.count_of(stick) - others.count_of(stick), 0)
  }

  var unpaired = Map<Stick, Int>()
  for at, other in others {
    invariant every stick: Stick { (unpaired.get(stick) else 0) == others[..at].count_of(stick) }

    unpaired.increment(other)
  }

  var left = List<Stick>()
  for at, next in sticks {
    invariant every stick: Stick {
      (unpaired.get(stick) else 0) == max(others.count_of(stick) - sticks[..at].count_of(stick), 0)
        and left.count_of(stick) == max(sticks[..at].count_of(stick) - others.count_of(stick), 0)
    }

    if (unpaired.get(next) else 0) > 0 { unpaired[next] -= 1 } else { left.push(next) }
  }

  left.sort()
  left
}
