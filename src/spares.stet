// Sets a lesson's spares aside. They're the molecules that both sides have, such as one glucose of
// "7 glucose" to "3 sucrose + 3 water + glucose".
import ./kit { Element, Model, Stick }
import ./matching { Matching }
import ./parts
import ./side { Side }
import ./terms { Term, ball_count, ball_count_of, max_balls }

// The lesson that's left without the spares.
pub type Rest {
  pub readonly start: Side,
  pub readonly target: Side,
  balls: List<Size>,           // where each of its balls is in the whole start
  atoms: List<Size>,           // where each of its atoms is in the whole target
  paired: List<(Size, Size)>,  // each ball of a spare and its atom, in the whole lesson
}

// Molecules match if they have the same atoms in the same order, with the same bonds.
type Structure { balls: List<Element>, sticks: List<Stick> }

// The sticks are sorted, since one ring can be closed at different places in its SMILES.
fn structure(model: Model) -> Structure {
  Structure { balls: model.balls, sticks: model.sticks.sorted() }
}

// A term whose balls begin at `first`, and how many of its molecules haven't been set aside.
type Pile { term: Term, first: Size, left: Size }

spec fn balls_left(piles: [Pile]) -> Int {
  piles.sum(pile => pile.left * pile.term.model.balls.size)
}

spec fn count_left(piles: [Pile], element: Element) -> Int {
  piles.sum(pile => pile.left * pile.term.model.balls.count_of(element))
}

// Returns none if the lesson has no spares.
pub fn Rest.of(start: Side, target: Side) -> Rest? {
  claim if result is some(rest) {
    rest.start.model.holes == start.model.holes
      and rest.target.model.holes == target.model.holes
      and parts.are_same(rest.start.model, rest.target.model)
        == parts.are_same(start.model, target.model)
  }

  var ours = piles_of(start), theirs = piles_of(target), paired = List<(Size, Size)>()
  var unpaired = piles_by_structure(theirs)

  // The last molecules are the spares, so they're paired from the end.
  for at in reverse 0..ours.size {
    invariant balls_left(ours) <= max_balls and balls_left(theirs) <= max_balls
    invariant every element: Element {
      count_left(ours, element) - count_left(theirs, element)
        == start.model.balls.count_of(element) - target.model.balls.count_of(element)
    }

    invariant are_listed(unpaired, theirs)

    model = ours[at].term.model
    edit alike = unpaired.get(structure(model)) else continue
    while ours[at].left > 0 and alike.pop() is some(other) {
      invariant balls_left(ours) <= max_balls and balls_left(theirs) <= max_balls
      invariant every element: Element {
        count_left(ours, element) - count_left(theirs, element)
          == start.model.balls.count_of(element) - target.model.balls.count_of(element)
      }

      (ball, atom) = (ours[at].take_last(), theirs[other].take_last())
      for nth in 0..model.balls.size { paired.push((ball + nth, atom + nth)) }
    }
  }

  if paired.is_empty() { return none }
  Rest {
    start: Side.of(terms_of(ours), start.model.holes),
    target: Side.of(terms_of(theirs), target.model.holes),
    balls: balls_of(ours),
    atoms: balls_of(theirs),
    paired,
  }
}

// Returns the whole lesson's matching, in which the rest's balls are matched as in `matching`.
pub fn Rest.with_spares(self, matching: Matching) -> Matching {
  var atom_of = List<Size>.filled(@balls.size + @paired.size, 0)
  for at, ball in @balls { atom_of[ball] = @atoms[matching.atom_of[at]] }
  for (ball, atom) in @paired { atom_of[ball] = atom }
  Matching.of(atom_of) else panic("each ball is in a spare or in the rest")
}

fn piles_of(whole: Side) -> List<Pile> {
  claim balls_left(result) == whole.model.balls.size
  claim every element: Element {
    count_left(result, element) == whole.model.balls.count_of(element)
  }

  var piles = List<Pile>()
  for at, term in whole.terms {
    invariant balls_left(piles) == ball_count(whole.terms[..at])
    invariant every element: Element {
      count_left(piles, element) == ball_count_of(whole.terms[..at], element)
    }

    piles.push(Pile { term, first: whole.term_starts[at], left: term.count })
  }

  piles
}

spec fn are_listed(places: Map<Structure, List<Size>>, piles: [Pile]) -> Bool {
  every key, alike in places {
    every at in alike { at < piles.size and piles[at].term.model.balls == key.balls }
  }
}

// Lists a pile's position once for each of its molecules.
fn piles_by_structure(piles: [Pile]) -> Map<Structure, List<Size>> {
  claim are_listed(result, piles)

  var places = Map<Structure, List<Size>>()
  for at, pile in piles {
    invariant are_listed(places, piles)

    places.get_or_insert(structure(pile.term.model), []).grow_by(pile.left, at)
  }

  places
}

// Sets the last molecule aside, and returns its first ball.
fn Pile.take_last(edit self) -> Size {
  @left -= 1
  @first + @left * @term.model.balls.size
}

fn terms_of(piles: [Pile]) -> List<Term> {
  claim ball_count(result) == balls_left(piles)
  claim every element: Element { ball_count_of(result, element) == count_left(piles, element) }

  var terms = List<Term>()
  for at, pile in piles {
    invariant ball_count(terms) == balls_left(piles[..at])

    if pile.left > 0 { terms.push(Term { ..pile.term, count: pile.left }) }
  }

  terms
}

fn balls_of(piles: [Pile]) -> List<Size> {
  var balls = List<Size>()
  for pile in piles {
    for nth in 0..pile.left * pile.term.model.balls.size { balls.push(pile.first + nth) }
  }

  balls
}
