import random
import ./kit { Model }
import ./plain
import ./side

fn searched(start: Model, target: Model, max_work: Size) -> Lesson {
  Lesson.search_whole(Card(start, target, checked_matching(start, target)), max_work)
}

test "the old card is kept if the search stops before it does as well" {
  lesson = searched(side.parse("CCO").model, side.parse("OCC").model, 0)
  expect lesson.card == lesson.old_card and lesson.card.moves.is_empty()
}

test "wherever the search stops, a card that's called the shortest is" {
  parts = side.parse("5 [C] + 2 [O] + 2 [H]").model.balls
  var rng = random.new(3), stopped = 0, finished = 0
  for _ in 0..60 {
    start = plain.random_model(parts, edit rng)
    target = plain.random_model(parts, edit rng)
    fewest = plain.fewest_moves(start, target)
    for max_work in 0..3000 by 130 {
      lesson = searched(start, target, max_work)
      expect fewest <= lesson.card.moves.size <= lesson.old_card.moves.size
      if lesson.is_shortest {
        expect lesson.card.moves.size == fewest
        finished += 1
      } else {
        stopped += 1
      }
    }
  }

  expect stopped > 100 and finished > 100
}

test "a repeated lesson's card is the one for the whole, unless copies take fewer moves" {
  var rng = random.new(6), kept = 0, copied = 0
  for _ in 0..100 {
    (from, to) = plain.random_single_lesson(edit rng)
    copies = 1 + rng.below(6)
    max_work = rng.below(200_000)
    start = plain.side_of(plain.repeated(from, copies))
    target = plain.side_of(plain.repeated(to, copies))
    whole = searched(start.model, target.model, max_work)
    single = Lesson.plan(plain.side_of(from), plain.side_of(to), max_work)
    lesson = Lesson.plan(start, target, max_work)
    if copies * single.card.moves.size < whole.card.moves.size {
      expect lesson.card.matching == repeats.copied(single.card.matching, start, target, copies)
      expect lesson.old_card == whole.old_card
      expect lesson.is_shortest == lesson.card.moves.is_empty()
      copied += 1
    } else {
      expect lesson == whole
      kept += 1
    }
  }

  expect kept > 10 and copied > 10
}

test "a lesson has the rest's moves just if they're fewer than it would otherwise take" {
  var rng = random.new(7), kept = 0, shortened = 0
  for _ in 0..100 {
    (ours, theirs) = plain.random_single_lesson(edit rng)
    (from, to) = plain.with_spares(ours, theirs, edit rng)
    max_work = rng.below(200_000)
    (start, target) = (plain.side_of(from), plain.side_of(to))
    whole = searched(start.model, target.model, max_work)
    rest = Rest.of(start, target) else panic("it has spares")
    own = Lesson.plan(rest.start, rest.target, max_work).card
    lesson = Lesson.plan(start, target, max_work)
    if own.moves.size < whole.card.moves.size {
      expect lesson.card.matching == rest.with_spares(own.matching)
      expect lesson.old_card == whole.old_card
      expect lesson.is_shortest == lesson.card.moves.is_empty()
      shortened += 1
    } else {
      expect lesson == whole
      kept += 1
    }
  }

  expect kept > 10 and shortened > 10
}

test "copies leave their own spares alone, and are kept if the rest's card is no shorter" {
  max_work = 1_000_000
  single = Lesson.plan(side.parse("4 fructose"), side.parse("3 glucose + fructose"), max_work)
  (start, target) = (side.parse("8 fructose"), side.parse("6 glucose + 2 fructose"))
  expect single.card.moves.size == 12
  expect Lesson.plan(start, target, max_work).card.matching
    == repeats.copied(single.card.matching, start, target, 2)
}
