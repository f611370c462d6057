// What a card says, before it's laid out.
import ./card { Card, Move }
import ./formula
import ./kit { Bond, Model, Stick }
import ./labels { label }
import ./lesson { Lesson }
import ./side { Molecule, Side, sticks_in }
import ./steps { Step }
import ./tally { Tally }

pub type Sheet {
  pub readonly title: Text,
  pub readonly parts: List<Text>,
  pub readonly start: List<Text>,         // one for each molecule
  pub readonly steps: List<Instruction>,  // one for each move
  pub readonly finish: List<Text>,        // one for each molecule
  pub readonly comparison: Text,
  pub readonly certainty: Text,
}

// The first of a molecule's steps has that molecule's name, for a heading.
pub data Instruction { begins: Text?, text: Text }

// The specs below call each atom by a name from a list. The start's are its balls' labels.
spec fn start_names(card: Card) -> [[u8]] {
  range_list(0, card.start.balls.size).map(ball => label(card.start.balls, ball))
}

// An atom of the target has the label of the ball that stands for it.
spec fn finish_names(card: Card) -> [[u8]] {
  card.matching.ball_of.map(ball => label(card.start.balls, ball))
}

spec fn name(names: [[u8]], atom: Int) -> [u8] { names.get(atom) else [] }

spec fn step_text(move: Move, names: [[u8]]) -> [u8] {
  match move {
    :pull(stick) => "Pull a stick between ".bytes + ends_text(stick, " and ", names) + "."
    :add(stick) => "Add a stick between ".bytes + ends_text(stick, " and ", names) + "."
  }
}

spec fn ends_text(stick: Stick, between: [u8], names: [[u8]]) -> [u8] {
  name(names, stick.low) + between + name(names, stick.high)
}

spec fn bond_text(bond: Bond, names: [[u8]]) -> [u8] {
  ends_text(
    bond.stick,
    if bond.order == 1 { "-" } else if bond.order == 2 { "=" } else { "#" },
    names,
  )
}

// A molecule that has no bonds is a single ball.
spec fn contents_text(molecule: Molecule, names: [[u8]]) -> [u8] {
  if molecule.bonds.is_empty() { return name(names, molecule.first) }
  molecule.bonds.map(bond => bond_text(bond, names)).join(" ")
}

spec fn shows(entry: [u8], molecule: Molecule, names: [[u8]]) -> Bool {
  entry.starts_with(molecule.name.bytes + " (")
    and entry.ends_with("): ".bytes + contents_text(molecule, names))
}

spec fn lists(entries: [Text], listed: Side, names: [[u8]]) -> Bool {
  entries.size == listed.molecules.size
    and every at, molecule in listed.molecules { shows(entries[at], molecule, names) }
}

spec fn instructs(shown: [Instruction], ordered: [Step], target: Side, names: [[u8]]) -> Bool {
  shown.size == ordered.size and every at, step in ordered {
    shown[at].text == step_text(step.move, names)
      and if at > 0 and ordered[at - 1].molecule == step.molecule {
        shown[at].begins is none
      } else {
        target.molecules.get(step.molecule) is some(molecule) and shown[at].begins == molecule.name
      }
  }
}

spec fn states_sticks(line: [u8], at_start: Int, at_end: Int) -> Bool {
  line
    == "Sticks: ".bytes
      + signed_decimal(at_start)
      + if at_end > at_start {
        ", and ".bytes + signed_decimal(at_end - at_start) + " more for the rebuild"
      } else if at_end < at_start {
        ", with ".bytes + signed_decimal(at_start - at_end) + " left over at the end"
      } else {
        "".bytes
      }
}

spec fn states_counts(line: [u8], moves: Int, old_moves: Int) -> Bool {
  line
    == "Moves: ".bytes
      + signed_decimal(moves)
      + if moves == old_moves {
        ", the same as the old card.".bytes
      } else {
        ", which is ".bytes
          + signed_decimal(old_moves - moves)
          + " fewer than the old card's "
          + signed_decimal(old_moves)
          + "."
      }
}

pub fn Sheet.of(start: Side, target: Side, lesson: Lesson) -> Sheet {
  proved require lesson.card.start == start.model and lesson.card.target == target.model
  claim lists(result.start, start, start_names(lesson.card))
  claim lists(result.finish, target, finish_names(lesson.card))
  claim instructs(
    result.steps,
    steps.in_order(lesson.card, target),
    target,
    start_names(lesson.card),
  )

  // The sticks that it asks for are those that `in_order` keeps within.
  claim result.parts.size == 2
    and states_sticks(result.parts[1], start.model.sticks.size, target.model.sticks.size)

  claim states_counts(result.comparison, lesson.card.moves.size, lesson.old_card.moves.size)
  claim result.certainty
    == if lesson.is_shortest {
      "No card can take fewer moves."
    } else {
      "The search stopped early, so there may be a shorter card."
    }

  names = labels.of_balls(start.model.balls)
  moved = lesson.card.matching.ball_of.map(ball => names[ball])
  Sheet {
    title: "{start.title} -> {target.title}",
    parts: parts(start.model, target.model),
    start: molecules(start, names),
    steps: instructions(steps.in_order(lesson.card, target), target, names),
    finish: molecules(target, moved),
    comparison: comparison(lesson),
    certainty: certainty(lesson),
  }
}

// A pupil who builds the bonds that are listed first, and makes the moves, has just the bonds that
// are listed last. `a` and `b` are any two balls.
pub proof fn steps_lead_to_the_finish(start: Side, target: Side, card: Card, a: Size, b: Size) {
  require card.start == start.model and card.target == target.model
  require a < b < start.model.balls.size

  spec stick = Stick.between(a, b)
  spec atom_of = card.matching.atom_of
  claim finish_names(card)[atom_of[a]] == start_names(card)[a]
  claim finish_names(card)[atom_of[b]] == start_names(card)[b]
  claim sticks_in(start.molecules, stick)
      + card.moves.count_of(:add(stick))
      - card.moves.count_of(:pull(stick))
    == sticks_in(target.molecules, Stick.between(atom_of[a], atom_of[b]))
}

fn parts(start: Model, target: Model) -> List<Text> {
  claim result.size == 2 and states_sticks(result[1], start.sticks.size, target.sticks.size)

  balls = Tally.of(start.balls).items()
  extra = target.sticks.size - start.sticks.size
  remark = if extra > 0 {
    ", and {extra} more for the rebuild"
  } else if extra < 0 {
    ", with {-extra} left over at the end"
  } else {
    ""
  }

  ["Balls: {balls.join(", ")}", "Sticks: {start.sticks.size}{remark}"]
}

fn molecules(listed: Side, names: [Text]) -> List<Text> {
  claim lists(result, listed, names)

  listed.molecules.map(molecule => entry(molecule, listed.model, names))
}

// Returns a line such as "water (H2O): O1-H1 O1-H2".
fn entry(molecule: Molecule, model: Model, names: [Text]) -> Text {
  claim shows(result, molecule, names)

  bonds = molecule.bonds.map(bond => {
    "{names[bond.stick.low]}{bond_symbol(bond.order)}{names[bond.stick.high]}"
  })

  prove bonds == molecule.bonds.map(bond => bond_text(bond, names))
  balls = model.balls[molecule.first..molecule.end]
  contents = if bonds.is_empty() { names[molecule.first] } else { bonds.join(" ") }
  "{molecule.name} ({formula.of_balls(balls)}): {contents}"
}

fn bond_symbol(sticks: Int) -> Str {
  match sticks {
    1 => "-"
    2 => "="
    3 => "#"
    else => panic("SMILES gives a bond at most three sticks")
  }
}

fn instructions(ordered: [Step], target: Side, names: [Text]) -> List<Instruction> {
  claim instructs(result, ordered, target, names)

  var shown = List<Instruction>()
  for at, step in ordered {
    is_first = at == 0 or ordered[at - 1].molecule != step.molecule
    begins = if is_first { target.molecules[step.molecule].name } else { none }
    shown.push(Instruction { begins, text: sentence(step.move, names) })
  }

  shown
}

fn sentence(move: Move, names: [Text]) -> Text {
  claim result == step_text(move, names)

  (verb, stick) = match move {
    :pull(stick) => ("Pull", stick)
    :add(stick) => ("Add", stick)
  }

  "{verb} a stick between {names[stick.low]} and {names[stick.high]}."
}

fn comparison(lesson: Lesson) -> Text {
  claim states_counts(result, lesson.card.moves.size, lesson.old_card.moves.size)

  moves = lesson.card.moves.size
  old_moves = lesson.old_card.moves.size
  if moves == old_moves { return "Moves: {moves}, the same as the old card." }
  "Moves: {moves}, which is {old_moves - moves} fewer than the old card's {old_moves}."
}

fn certainty(lesson: Lesson) -> Text {
  if lesson.is_shortest { return "No card can take fewer moves." }
  "The search stopped early, so there may be a shorter card."
}
