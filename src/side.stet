// One side of a rebuild, laid out as molecules of balls and sticks.
import ./kit { Bond, Element, Holes, Model, Stick, order_in }
import ./names { Names }
import ./terms { Term, ball_count, ball_count_of, max_balls }

// A molecule has the balls from `first` up to `end` of its side's model.
pub data Molecule { name: Text, first: Size, end: Size, bonds: List<Bond> }

// Whether it has some of a model's `ball_count` balls, and its bonds only join its own.
pub spec fn Molecule.is_within(self, ball_count: Int) -> Bool {
  @first < @end <= ball_count
    and every bond in @bonds { @first <= bond.stick.low and bond.stick.high < @end }
}

// How many sticks the molecules' bonds have between the same two balls as `stick`.
pub spec fn sticks_in(molecules: [Molecule], stick: Stick) -> Int {
  molecules.sum(molecule => order_in(molecule.bonds, stick))
}

pub type Side {
  pub readonly terms: List<Term>,
  pub readonly term_starts: List<Size>,  // for each term, its first ball
  pub readonly title: Text,
  pub readonly molecules: List<Molecule>,
  pub readonly molecule_of: List<Size>,  // for each ball, a position in `molecules`
  pub readonly model: Model,
}
  claim @model.balls.size == ball_count(@terms) and @model.balls.size <= max_balls
  claim every element: Element {
    @model.balls.count_of(element) == ball_count_of(@terms, element)
  }
  claim every molecule in @molecules { molecule.is_within(@model.balls.size) }

  // Each ball is in just one molecule, and no stick joins two of them.
  claim @molecule_of.size == @model.balls.size
  claim every at in @molecule_of { at < @molecules.size }
  claim every at, molecule in @molecules {
    every ball, its in @molecule_of { (its == at) == (molecule.first <= ball < molecule.end) }
  }

  claim every stick in @model.sticks { @molecule_of[stick.low] == @molecule_of[stick.high] }

  // The card shows the molecules' bonds and is planned from the model's sticks, so they must agree.
  claim every stick: Stick {
    sticks_in(@molecules, stick) == @model.sticks.count_of(stick)
  }

// Reads a side for the usual kit.
pub fn parse(text: Str) -> Side {
  claim if succeeds { result.model.holes == Holes() }

  Side.of(terms.parse(text, Holes(), Names()), Holes())
}

// The balls are in the order of the terms, one molecule after another.
pub fn Side.of(terms: [Term], holes: Holes) -> Side {
  // Only this function takes memory in proportion to a count, so callers have to check them first.
  proved require ball_count(terms) <= max_balls
  claim result.terms == terms and result.model.holes == holes

  var balls = List<Element>(), sticks = List<Stick>(), molecules = List<Molecule>()
  var term_starts = List<Size>(), molecule_of = List<Size>()
  for at, term in terms {
    invariant balls.size == ball_count(terms[..at])
    invariant every element: Element {
      balls.count_of(element) == ball_count_of(terms[..at], element)
    }

    invariant every molecule in molecules { molecule.is_within(balls.size) }
    invariant every stick: Stick { sticks_in(molecules, stick) == sticks.count_of(stick) }

    term_starts.push(balls.size)
    for made in 0..term.count {
      invariant balls.size == ball_count(terms[..at]) + made * term.model.balls.size
      invariant every element: Element {
        balls.count_of(element)
          == ball_count_of(terms[..at], element) + made * term.model.balls.count_of(element)
      }

      first = balls.size
      own = term.model.sticks.map(stick => Stick.between(first + stick.low, first + stick.high))
      balls.extend(term.model.balls)
      sticks.extend(own)
      molecule_of.grow_to(balls.size, molecules.size)
      molecules.push(Molecule { name: term.name, first, end: balls.size, bonds: kit.bonds_of(own) })
    }
  }

  title = terms
    .map(term => if term.count == 1 { term.name } else { "{term.count} {term.name}" })
    .join(" + ")
  model = Model.of(balls, sticks, holes) catch _ { panic("each molecule fits its own holes") }
  Side { terms, term_starts, title, molecules, molecule_of, model }
}
