import random
import ./card { Card }
import ./plain
import ./search

fn copies_in(start: Str, target: Str) -> Int { copy_count(side.parse(start), side.parse(target)) }

test "the number of copies divides every count that's written" {
  expect copies_in("12 glucose", "6 sucrose + 6 water") == 6
  expect copies_in("12 hydrogen + 6 oxygen", "8 water + 4 water") == 2
  expect copies_in("6 water + 10 water + 15 water", "31 water") == 1
  expect copies_in("2 water", "water + water") == 1
}

test "the single lesson has each count divided" {
  expect single(side.parse("6 hydrogen + 3 O=O"), 3) == side.parse("2 hydrogen + O=O")
}

test "each copy has its own share of each term's molecules" {
  whole = side.parse("4 hydrogen + 2 [O]")
  expect balls_of_copy(whole, 2, 0) == [0, 1, 2, 3, 8]
  expect balls_of_copy(whole, 2, 1) == [4, 5, 6, 7, 9]
}

// Says, for each ball, which copy it's in and which ball of the single lesson it is.
fn places(terms: plain.Terms, copies: Int) -> List<(Int, Int)> {
  var found = List<(Int, Int)>(), used = List.filled(copies, 0)
  for (count, name) in terms {
    for molecule in 0..count * copies {
      nth = molecule / count
      for _ in side.parse(name).model.balls {
        found.push((nth, used[nth]))
        used[nth] += 1
      }
    }
  }

  found
}

test "every copy is rebuilt from its own balls, just as the single lesson is" {
  var rng = random.new(each(0..100))
  (from, to) = plain.random_single_lesson(edit rng)
  copies = 1 + rng.below(6)
  start = plain.side_of(plain.repeated(from, copies))
  target = plain.side_of(plain.repeated(to, copies))
  expect copy_count(start, target) == copies

  (one_start, one_target) = (single(start, copies).model, single(target, copies).model)
  one = search.best_matching(one_start, one_target, rng.below(100_000)).matching
  matching = copied(one, start, target, copies)
  atom_places = places(to, copies)
  expect matching.atom_of.map(atom => atom_places[atom])
    == places(from, copies).map(((nth, ball)) => (nth, Int(one.atom_of[ball])))
  expect Card(start.model, target.model, matching).moves.size
    == copies * Card(one_start, one_target, one).moves.size
}
