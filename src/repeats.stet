// Splits a repeated lesson, such as "6 glucose" to "3 sucrose + 3 water", into copies of a single
// one.
import ./kit { Element }
import ./matching { Matching }
import ./side { Side }
import ./terms { Term, ball_count, ball_count_of }

pub spec fn divides(divisor: Int, terms: [Term]) -> Bool {
  divisor > 0 and every term in terms { term.count % divisor == 0 }
}

// Returns the greatest number that divides every count on both sides, or 0 if there are no terms.
pub fn copy_count(start: Side, target: Side) -> Size {
  claim (result == 0) == (start.terms.is_empty() and target.terms.is_empty())
  claim result == 0 or (divides(result, start.terms) and divides(result, target.terms))
  claim every other: Int {
    if divides(other, start.terms) and divides(other, target.terms) { result % other == 0 }
  }

  terms = start.terms + target.terms
  var copies = 0
  for at, term in terms {
    invariant if at == 0 { copies == 0 } else { divides(copies, terms[..at]) }

    copies = copies.gcd(term.count)
  }

  copies
}

// Returns one side of the single lesson.
pub fn single(whole: Side, copies: Size) -> Side {
  proved require divides(copies, whole.terms)
  claim result.terms == whole.terms.map(term => Term { ..term, count: term.count / copies })
  claim result.model.holes == whole.model.holes
  claim every element: Element {
    whole.model.balls.count_of(element) == copies * result.model.balls.count_of(element)
  }

  var terms = List<Term>()
  for at, term in whole.terms {
    // The earlier terms have been divided, and so have their balls.
    invariant terms == whole.terms[..at].map(done => Term { ..done, count: done.count / copies })
    invariant ball_count(terms) <= ball_count(whole.terms[..at])
    invariant every element: Element {
      ball_count_of(whole.terms[..at], element) == copies * ball_count_of(terms, element)
    }

    terms.push(Term { ..term, count: term.count / copies })
  }

  Side.of(terms, whole.model.holes)
}

// `from` and `to` are the sides of the single lesson.
pub proof fn a_single_lesson_is_not_repeated(start: Side, target: Side, from: Side, to: Side) {
  spec k = copy_count(start, target)

  require k > 0
  require from.terms == start.terms.map(term => Term { ..term, count: term.count / k })
  require to.terms == target.terms.map(term => Term { ..term, count: term.count / k })

  claim copy_count(from, to) == 1

  // A divisor of its counts, times k, divides the whole lesson's.
  spec again = copy_count(from, to)
  prove again > 0
  prove every at, term in start.terms {
    from.terms[at].count % again == 0 and term.count == k * from.terms[at].count
  }

  prove every at, term in target.terms {
    to.terms[at].count % again == 0 and term.count == k * to.terms[at].count
  }

  prove divides(again * k, start.terms) and divides(again * k, target.terms)
  prove k % (again * k) == 0
}

// Matches each copy's balls as `matching` does the single lesson's.
pub fn copied(matching: Matching, start: Side, target: Side, copies: Size) -> Matching {
  var atom_of = List<Size>.filled(start.model.balls.size, 0)
  for nth in 0..copies {
    atoms = balls_of_copy(target, copies, nth)
    for at, ball in balls_of_copy(start, copies, nth) {
      atom_of[ball] = atoms[matching.atom_of[at]]
    }
  }

  Matching.of(atom_of) else panic("each ball is in one copy")
}

// The nth copy has the nth share of each term's molecules. Its balls are listed in the order that
// the single lesson has them.
fn balls_of_copy(whole: Side, copies: Size, nth: Size) -> List<Size> {
  var balls = List<Size>()
  for at, term in whole.terms {
    share = term.count / copies * term.model.balls.size
    first = whole.term_starts[at] + nth * share
    for ball in first..first + share { balls.push(ball) }
  }

  balls
}
