// One side of a rebuild, such as "methane + 2 O=O".
import ./catalog { Known }
import ./formula_advice
import ./kit { Bond, Element, Holes, Model, Stick, order_in }
import ./names { Names }
import ./smiles
import ./spaces

pub const max_balls = 100_000

// A molecule has the balls from `first` up to `end` of its side's model.
pub data Molecule { name: Text, first: Size, end: Size, bonds: List<Bond> }

// Whether it has some of a model's `ball_count` balls, and its bonds only join its own.
pub spec fn Molecule.is_within(self, ball_count: Int) -> Bool {
  @first < @end <= ball_count
    and every bond in @bonds { @first <= bond.stick.low and bond.stick.high < @end }
}

// How many sticks the molecules' bonds have between the same two balls as `stick`.
pub spec fn sticks_in(molecules: [Molecule], stick: Stick) -> Int {
  molecules.sum(molecule => order_in(molecule.bonds, stick))
}

pub type Source = built_in_name | own_name | smiles

// A molecule as it was written, with its count.
pub data Term { count: Size, name: Text, source: Source, model: Frozen<Model> }
  where count > 0, model.balls.size > 0

pub spec fn ball_count(terms: [Term]) -> Int {
  terms.sum(term => term.count * term.model.balls.size)
}

pub spec fn ball_count_of(terms: [Term], element: Element) -> Int {
  terms.sum(term => term.count * term.model.balls.count_of(element))
}

pub type Side {
  pub readonly terms: List<Term>,
  pub readonly term_starts: List<Size>,  // for each term, its first ball
  pub readonly title: Text,
  pub readonly molecules: List<Molecule>,
  pub readonly molecule_of: List<Size>,  // for each ball, a position in `molecules`
  pub readonly model: Model,
}
  claim @model.balls.size == ball_count(@terms) and @model.balls.size <= max_balls
  claim every element: Element {
    @model.balls.count_of(element) == ball_count_of(@terms, element)
  }
  claim every molecule in @molecules { molecule.is_within(@model.balls.size) }

  // Each ball is in just one molecule, and no stick joins two of them.
  claim @molecule_of.size == @model.balls.size
  claim every at in @molecule_of { at < @molecules.size }
  claim every at, molecule in @molecules {
    every ball, its in @molecule_of { (its == at) == (molecule.first <= ball < molecule.end) }
  }

  claim every stick in @model.sticks { @molecule_of[stick.low] == @molecule_of[stick.high] }

  // The card shows the molecules' bonds and is planned from the model's sticks, so they must agree.
  claim every stick: Stick {
    sticks_in(@molecules, stick) == @model.sticks.count_of(stick)
  }

pub type Problem =
  | missing_molecule
  | zero_count(term: Text)
  | too_many_balls
  | unknown_name(name: Text)
  | bad_smiles(text: Text, problem: smiles.Problem)
  | cannot_build(name: Text, problem: smiles.Problem)

pub fn Problem.message(self) -> Text {
  match self {
    :missing_molecule => "expected molecules with + between them, as in \"methane + 2 O=O\""
    :zero_count(term) => "\"{term}\" has a count that's zero or too large"
    :too_many_balls => "a side may have {max_balls} balls at most, hydrogens included"
    :unknown_name(name) =>
      "no molecule is named \"{name}\". Use SMILES, or one of: {built_in_names()}"
    :bad_smiles(text, problem) =>
      "\"{text}\" is neither a known name nor usable SMILES: {problem.message()}."
        + formula_advice.hint(text)
    :cannot_build(name, problem) => "\"{name}\" can't be built: {problem.message()}."
  }
}

fn built_in_names() -> Text { Known.all.map(known => known.title).join(", ") }

pub fn parse(text: Str, holes: Holes = Holes(), names: Names = Names()) -> Side {
  claim if succeeds { result.model.holes == holes }

  Side.of(parse_terms(spaces.made_plain(text), holes, names), holes)
}

// Reads a side whose spaces are plain, without laying it out.
pub fn parse_terms(text: Str, holes: Holes, names: Names) -> List<Term> {
  claim if succeeds { ball_count(result) <= max_balls }

  var terms = List<Term>()
  for term in text.split('+') { terms.push(parse_term(term.trim(), holes, names)) }
  if has_too_many_balls(terms) { fail Problem.too_many_balls }
  terms
}

fn has_too_many_balls(terms: [Term]) -> Bool {
  claim result == (ball_count(terms) > 100_000)

  var room = max_balls
  for at, term in terms {
    // `room` is what the earlier terms have left of the limit.
    invariant 0 <= room and room == max_balls - ball_count(terms[..at])

    // Dividing can't overflow, however large the count is.
    if term.count > room / term.model.balls.size { return true }
    room -= term.count * term.model.balls.size
  }

  false
}

// The balls are in the order of the terms, one molecule after another.
pub fn Side.of(terms: [Term], holes: Holes) -> Side {
  // Only this function takes memory in proportion to a count, so callers have to check them first.
  proved require ball_count(terms) <= max_balls
  claim result.terms == terms and result.model.holes == holes

  var balls = List<Element>(), sticks = List<Stick>(), molecules = List<Molecule>()
  var term_starts = List<Size>(), molecule_of = List<Size>()
  for at, term in terms {
    invariant balls.size == ball_count(terms[..at])
    invariant every element: Element {
      balls.count_of(element) == ball_count_of(terms[..at], element)
    }

    invariant every molecule in molecules { molecule.is_within(balls.size) }
    invariant every stick: Stick { sticks_in(molecules, stick) == sticks.count_of(stick) }

    term_starts.push(balls.size)
    for made in 0..term.count {
      invariant balls.size == ball_count(terms[..at]) + made * term.model.balls.size
      invariant every element: Element {
        balls.count_of(element)
          == ball_count_of(terms[..at], element) + made * term.model.balls.count_of(element)
      }

      invariant every stick: Stick { sticks_in(molecules, stick) == sticks.count_of(stick) }

      first = balls.size
      own = term.model.sticks.map(stick => Stick.between(first + stick.low, first + stick.high))
      balls.extend(term.model.balls)
      sticks.extend(own)
      molecule_of.grow_to(balls.size, molecules.size)
      molecules.push(Molecule { name: term.name, first, end: balls.size, bonds: kit.bonds_of(own) })
    }
  }

  title = terms
    .map(term => if term.count == 1 { term.name } else { "{term.count} {term.name}" })
    .join(" + ")
  model = Model.of(balls, sticks, holes) catch _ { panic("each molecule fits its own holes") }
  Side { terms, term_starts, title, molecules, molecule_of, model }
}

const digits = ascii_set("0123456789")

// Returns the digits that a term begins with, if any, and the rest.
fn split_count(term: Str) -> (Str, Str) {
  count_end = term.skip(0, digits)
  (term[..count_end], term[count_end..].trim())
}

pub fn is_count_and_molecule(text: Str, names: Names) -> Bool {
  (count, rest) = split_count(text)
  not count.is_empty()
    and (smiles.is_smiles(rest) or names.has(rest) or catalog.find(rest) is not none)
}

fn parse_term(term: Str, holes: Holes, names: Names) -> Term {
  (written_count, name) = split_count(term)

  // The digits may be part of a name, as in 2-propanol.
  if names.has(term) and not smiles.is_smiles(name) { return term_of(1, term, holes, names) }
  if name.is_empty() { fail Problem.missing_molecule }

  count = if written_count.is_empty() {
    1
  } else {
    parse_count(written_count) else fail Problem.too_many_balls
  }

  if count == 0 { fail Problem.zero_count(term) }
  term_of(count, name, holes, names)
}

fn term_of(count: Size, name: Str, holes: Holes, names: Names) -> Term {
  // Names ignore case, but a molecule that's named "co" mustn't capture the SMILES CO.
  if names.find(name) is some(own) and not smiles.is_smiles(name) {
    return Term { count, name: own.title, source: :own_name, model: own.model }
  }

  known = catalog.find(name)
  model = smiles.parse(known?.smiles else name, holes) catch e {
    if known is not none { fail Problem.cannot_build(name, e) }
    fail if is_like_name(name) { Problem.unknown_name(name) } else { Problem.bad_smiles(name, e) }
  }

  Term {
    count,
    name: known?.title else name,
    source: if known is none { :smiles } else { :built_in_name },
    model: Frozen.of(model),
  }
}

// Only chooses which advice to give. In SMILES, even if it's aromatic, three or more letters in a
// row of one case are all atoms, so any other such run is taken for a word.
fn is_like_name(text: Str) -> Bool {
  text.bytes.chunks_by(byte => (byte is 'a'..='z', byte is 'A'..='Z')).any(run => {
    run.size >= 3 and run.any(byte => byte.is_letter() and not begins_a_symbol(byte))
  })
}

fn begins_a_symbol(letter: u8) -> Bool {
  Element.all.any(element => element.usual_holes > 0 and element.symbol[0] == letter.upper_ascii())
}

// `text` is all digits, so this is only none for a count that's too large to hold.
fn parse_count(text: Str) -> Size? { Size.of(try text.to_int()) }
