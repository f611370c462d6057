// Reads one molecule in the part of SMILES that a kit can show: atoms, bonds, branches and rings.
import scan { Scanner }
import ./kit { Element, Holes, Model, Stick }

pub type Problem =
  | expected_atom
  | aromatic
  | unclosed_bracket
  | unmatched_parenthesis
  | unclosed_ring
  | bad_ring
  | too_few_holes(element: Element, holes: Int, sticks: Int)

pub fn Problem.message(self) -> Text {
  match self {
    :expected_atom => "expected an atom that the kit has, such as C, Cl or [H]"
    :aromatic => "write atoms in capitals and aromatic rings with double bonds, as in C1=CC=CC=C1"
    :unclosed_bracket => "expected ], since a card can't show charges or stereo marks"
    :unmatched_parenthesis => "the parentheses don't match"
    :unclosed_ring => "a ring is never closed"
    :bad_ring => "a ring has to join two atoms that aren't yet joined, by one kind of bond"
    :too_few_holes(element, holes, sticks) =>
      "the {element.name} ball has {holes.with_noun("hole", "holes")}, and would need {sticks}"
  }
}

// An atom in brackets states its hydrogens. Any other gets as many as it has room for.
type Atom { element: Element, hydrogens: Int? }

type OpenRing { atom: Size, order: Int? }

// The atoms and sticks that are written out, before hydrogens are added.
type Skeleton {
  atoms: List<Atom> = [],
  sticks: List<Stick> = [],
  open_rings: Map<u8, OpenRing> = Map(),
}

// The balls are in the order written, followed by the hydrogens that were left out.
pub fn parse(text: Str, holes: Holes = Holes()) -> Model {
  var input = scan.new(text), skeleton = Skeleton {}, branch_points = List<Size>()
  var current = skeleton.add_atom(parse_atom(edit input, holes))
  while not input.is_at_end() {
    if input.eat(")") {
      current = branch_points.pop() else fail Problem.unmatched_parenthesis
      continue
    }

    opens_branch = input.eat("(")
    if opens_branch { branch_points.push(current) }
    order = parse_bond(edit input)
    if not opens_branch and parse_digit(edit input) is some(ring) {
      skeleton.mark_ring(ring, current, order)
    } else {
      next = skeleton.add_atom(parse_atom(edit input, holes))
      skeleton.join(current, next, order else 1)
      current = next
    }
  }

  if not branch_points.is_empty() { fail Problem.unmatched_parenthesis }
  if not skeleton.open_rings.is_empty() { fail Problem.unclosed_ring }
  skeleton.with_hydrogens(holes)
}

// Whether it's written as good SMILES, even if a kit lacks the balls or the holes to build it.
pub fn is_smiles(text: Str) -> Bool {
  var holes = Holes()
  for element in Element.all { holes.set(element, kit.max_holes) }
  _ = parse(text, holes) catch e { return e is :too_few_holes(_, _, _) }
  true
}

fn parse_bond(edit input: Scanner) -> Int? {
  if input.eat("-") { 1 } else if input.eat("=") { 2 } else if input.eat("#") { 3 } else { none }
}

fn parse_digit(edit input: Scanner) -> u8? {
  digit = try (try input.peek_byte()).to_digit(10)
  _ = input.next()
  u8(digit)
}

fn parse_atom(edit input: Scanner, holes: Holes) -> Atom {
  is_bracketed = input.eat("[")
  if input.peek() is some('c' | 'n' | 'o' | 'p' | 's') { fail Problem.aromatic }

  element = Element.all
      .filter(each => holes.in_ball(each) > 0 and (is_bracketed or not needs_brackets(each)))
      .filter(each => input.rest.starts_with(each.symbol))
      .max_by(each => each.symbol.size)
    else fail Problem.expected_atom
  _ = input.eat(element.symbol)
  if not is_bracketed { return Atom { element, hydrogens: none } }

  if input.peek() is some('a'..='z') { fail Problem.expected_atom }
  hydrogens = if input.eat("H") { Int(parse_digit(edit input) else 1) } else { 0 }
  if not input.eat("]") { fail Problem.unclosed_bracket }
  Atom { element, hydrogens }
}

// As in all SMILES, hydrogen, silicon and the metals do. That also refuses formulas like CH4.
fn needs_brackets(element: Element) -> Bool {
  element.symbol is not "C" | "N" | "O" | "P" | "S" | "F" | "Cl" | "Br" | "I"
}

fn Skeleton.add_atom(edit self, atom: Atom) -> Size {
  @atoms.push(atom)
  @atoms.size - 1
}

fn Skeleton.join(edit self, a: Size, b: Size, order: Int) {
  for _ in 0..order { @sticks.push(Stick.between(a, b)) }
}

// A digit opens a ring, and the same digit closes it. Either end may give the bond's order.
fn Skeleton.mark_ring(edit self, ring: u8, atom: Size, order: Int?) {
  opened = @open_rings.swap_remove(ring) else {
    @open_rings[ring] = OpenRing { atom, order }
    return
  }

  if opened.atom == atom or @sticks.has(Stick.between(opened.atom, atom)) { fail Problem.bad_ring }
  if order is not none and opened.order is not none and order != opened.order {
    fail Problem.bad_ring
  }

  @join(opened.atom, atom, order else opened.order else 1)
}

fn Skeleton.with_hydrogens(self, holes: Holes) -> Model {
  var balls = @atoms.map(atom => atom.element), sticks = copy @sticks
  for at, used in kit.sticks_per_ball(balls.size, @sticks) {
    atom = @atoms[at]
    for _ in 0..(atom.hydrogens else implied_hydrogens(atom.element, used)) {
      sticks.push(Stick.between(at, balls.size))
      balls.push(:hydrogen)
    }
  }

  Model.of(balls, sticks, holes) catch e {
    fail Problem.too_few_holes(balls[e.ball], holes.in_ball(balls[e.ball]), e.sticks)
  }
}

// Fills an atom up to its next usual valence. Those of nitrogen, phosphorus and sulfur go up by
// two. This goes by the usual holes, since a kit's own never change a molecule's hydrogens.
fn implied_hydrogens(element: Element, used: Int) -> Int {
  if used <= element.valence { return element.valence - used }
  if used > element.usual_holes { 0 } else { (used - element.valence) % 2 }
}
