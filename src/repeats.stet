// Splits a repeated lesson, such as "6 glucose" to "3 sucrose + 3 water", into copies of a single
// one.
import ./matching { Matching }
import ./side { Side, Term }

pub spec fn divides(divisor: Int, listed: Side) -> Bool {
  divisor > 0 and every term in listed.terms { term.count % divisor == 0 }
}

// Returns the greatest number that divides every count on both sides, or 0 if there are no terms.
pub fn copy_count(start: Side, target: Side) -> Size {
  var copies = 0
  for term in start.terms { copies = copies.gcd(term.count) }
  for term in target.terms { copies = copies.gcd(term.count) }
  copies
}

// Returns one side of the single lesson.
pub fn single(whole: Side, copies: Size) -> Side {
  Side.of(whole.terms.map(term => Term { ..term, count: term.count / copies }))
}

// Matches each copy's balls as `matching` does the single lesson's.
pub fn copied(matching: Matching, start: Side, target: Side, copies: Size) -> Matching {
  var atom_of = List<Size>.filled(start.model.balls.size, 0)
  for nth in 0..copies {
    atoms = balls_of_copy(target, copies, nth)
    for at, ball in balls_of_copy(start, copies, nth) {
      atom_of[ball] = atoms[matching.atom_of[at]]
    }
  }

  Matching.of(atom_of) else panic("each ball is in one copy")
}

// The nth copy has the nth share of each term's molecules. Its balls are listed in the order that
// the single lesson has them.
fn balls_of_copy(whole: Side, copies: Size, nth: Size) -> List<Size> {
  var balls = List<Size>(), first = 0
  for term in whole.terms {
    share = term.count / copies * term.model.balls.size
    for at in 0..share { balls.push(first + nth * share + at) }
    first += copies * share
  }

  balls
}
