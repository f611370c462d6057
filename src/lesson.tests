import random
import ./plain
import ./side

test "the old card is kept if the search stops before it does as well" {
  lesson = Lesson.plan(side.parse("CCO").model, side.parse("OCC").model, 0)
  expect lesson.card == lesson.old_card and lesson.card.moves.is_empty()
}

test "wherever the search stops, a card that's called the shortest is" {
  parts = side.parse("5 [C] + 2 [O] + 2 [H]").model.balls
  var rng = random.new(3), stopped = 0, finished = 0
  for _ in 0..60 {
    start = plain.random_model(parts, edit rng)
    target = plain.random_model(parts, edit rng)
    fewest = plain.fewest_moves(start, target)
    for max_work in 0..3000 by 130 {
      lesson = Lesson.plan(start, target, max_work)
      expect fewest <= lesson.card.moves.size <= lesson.old_card.moves.size
      if lesson.is_shortest {
        expect lesson.card.moves.size == fewest
        finished += 1
      } else {
        stopped += 1
      }
    }
  }

  expect stopped > 100 and finished > 100
}
