// The lines that end a booklet.
import ./lesson { Lesson }
import ./stock { Stock }

// What's kept of a lesson once its card is printed.
pub data Outcome { moves: Size, old_moves: Size, is_shortest: Bool }

pub fn Outcome.of(lesson: Lesson) -> Outcome {
  Outcome {
    moves: lesson.card.moves.size,
    old_moves: lesson.old_card.moves.size,
    is_shortest: lesson.is_shortest,
  }
}

pub fn text(outcomes: [Outcome], smallest_box: Stock) -> Text {
  moves = outcomes.sum(outcome => Int(outcome.moves))
  old_moves = outcomes.sum(outcome => Int(outcome.old_moves))
  var stopped = List<Text>()
  for at, outcome in outcomes {
    if not outcome.is_shortest { stopped.push("{at + 1}") }
  }

  "Lessons: {outcomes.size}\n"
    + "Moves: {moves}, against {old_moves} on the old cards.\n"
    + (if stopped.is_empty() { "" } else { "Stopped early: {stopped.join(", ")}\n" })
    + "Smallest box: {smallest_box.listing()}\n"
}
