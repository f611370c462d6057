// Writes a card out for the classroom.
import unicode/wrapping
import ./card { Card }
import ./kit { Element, Model }
import ./labels { of_balls }
import ./lesson { Lesson }
import ./side { Side }

const card_width = 78.0

const disclaimer = "This card is for rebuilding models. It doesn't show how a real reaction goes."

pub fn text(start: Side, target: Side, lesson: Lesson) -> Text {
  labels = of_balls(start.model.balls)
  lines = wrapped("{start.title} -> {target.title}", "")
    + [""]
    + parts(start.model, target.model)
    + ["", "Start with these, and label the balls:"]
    + molecules(start, labels)
    + [""]
    + steps(lesson.card, labels)
    + ["", "You now have:"]
    + molecules(target, lesson.card.matching.ball_of.map(ball => labels[ball]))
    + ["", comparison(lesson), certainty(lesson), disclaimer]
  lines.join("\n") + "\n"
}

fn parts(start: Model, target: Model) -> List<Text> {
  balls = Element.all.filter_map(element => {
    count = start.balls.count(ball => ball == element)
    if count > 0 { "{count} {element.symbol}" } else { none }
  })

  extra = target.sticks.size - start.sticks.size
  remark = if extra > 0 {
    ", and {extra} more for the rebuild"
  } else if extra < 0 {
    ", with {-extra} left over at the end"
  } else {
    ""
  }

  ["Balls: {balls.join(", ")}", "Sticks: {start.sticks.size}{remark}"]
}

// Gives each molecule a line, such as "water (H2O): O1-H1 O1-H2".
fn molecules(shown: Side, labels: [Text]) -> List<Text> {
  shown.molecules.flat_map(molecule => {
    bonds = molecule.bonds.map(bond => {
      "{labels[bond.stick.low]}{bond_symbol(bond.order)}{labels[bond.stick.high]}"
    })

    formula = side.formula(shown.model.balls[molecule.first..molecule.end])
    contents = if bonds.is_empty() { labels[molecule.first] } else { bonds.join(" ") }
    wrapped("{molecule.name} ({formula}): {contents}", "  ")
  })
}

fn bond_symbol(sticks: Int) -> Str {
  match sticks {
    1 => "-"
    2 => "="
    3 => "#"
    else => panic("SMILES gives a bond at most three sticks")
  }
}

fn steps(card: Card, labels: [Text]) -> List<Text> {
  if card.moves.is_empty() { return ["There's no stick to move."] }

  var lines: List<Text> = ["Steps:"]
  number_width = "{card.moves.size}".size
  for at, move in card.moves {
    (verb, stick) = match move {
      :pull(stick) => ("Pull", stick)
      :add(stick) => ("Add", stick)
    }

    number = "{at + 1}".pad_start(number_width)
    lines.push("  {number}. {verb} a stick between {labels[stick.low]} and {labels[stick.high]}.")
  }

  lines
}

fn comparison(lesson: Lesson) -> Text {
  moves = lesson.card.moves.size
  old_moves = lesson.old_card.moves.size
  if moves == old_moves { return "Moves: {moves}, the same as the old card." }
  "Moves: {moves}, which is {old_moves - moves} fewer than the old card's {old_moves}."
}

fn certainty(lesson: Lesson) -> Text {
  if lesson.is_shortest or lesson.card.moves.is_empty() { return "No card can take fewer moves." }
  "The search stopped early, so there may be a shorter card."
}

// Lines after the first are indented further.
fn wrapped(line: Str, indent: Str) -> List<Text> {
  hanging = "{indent}  "
  var lines = List<Text>()
  for piece in wrapping.at_spaces(line, card_width - F64(hanging.size), part => F64(part.size)) {
    lines.push("{if lines.is_empty() { indent } else { hanging }}{piece}")
  }

  lines
}
