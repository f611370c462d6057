// The lines that end a booklet.
import ./lesson { Lesson }
import ./stock { Stock }

// What's kept of a lesson once its card is printed.
pub data Outcome { moves: Size, old_moves: Size, stopped_early: Bool, need: Stock }

pub fn Outcome.of(lesson: Lesson) -> Outcome {
  claim every box: Stock { box.covers(result.need) == box.lasts(lesson.card) }

  prove every box: Stock {
    box.lasts(lesson.card) == box.fits(lesson.card.start, lesson.card.target)
  } by {
    stock.a_box_lasts_just_if_it_fits(box, lesson.card)
  }

  Outcome {
    moves: lesson.card.moves.size,
    old_moves: lesson.old_card.moves.size,
    stopped_early: lesson.stopped_early(),
    need: stock.needed(lesson.card.start, lesson.card.target),
  }
}

pub fn text(outcomes: [Outcome]) -> Text {
  moves = outcomes.sum(outcome => Int(outcome.moves))
  old_moves = outcomes.sum(outcome => Int(outcome.old_moves))
  var stopped = List<Text>()
  for at, outcome in outcomes {
    if outcome.stopped_early { stopped.push("{at + 1}") }
  }

  box = stock.smallest_box(outcomes.map(outcome => outcome.need))
  "Lessons: {outcomes.size}\n"
    + "Moves: {moves}, against {old_moves} on the old cards.\n"
    + (if stopped.is_empty() { "" } else { "Stopped early: {stopped.join(", ")}\n" })
    + "Smallest box: {box.listing()}\n"
}
