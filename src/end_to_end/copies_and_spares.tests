// Lessons that are repeated, or that have molecules on both sides.
import random
import ../main { rebuild }
import ../plain { Terms }
import ./pinned

with main

test "a repeated lesson gets copies of the single lesson's card" {
  expect rebuild(["6 glucose", "3 sucrose + 3 water"]) == 0
  expect Stdout.out == pinned.output("three_sucroses")
}

test "a lesson for a class of thirty takes thirty times the moves of one" {
  expect rebuild(["60 glucose", "30 sucrose + 30 water"]) == 0
  expect Stdout.out.contains("\nMoves: 240, which is 898 fewer than the old card's 1138.\n")
}

test "a card is copied at a low effort too" {
  expect rebuild(["--effort", "1", "3 fructose", "3 glucose"]) == 0
  expect Stdout.out == pinned.output("three_glucoses")
}

test "a repeated lesson keeps its own card if copies would take more moves" {
  expect rebuild(["2 butane + 2 OCCO", "2 propane + 2 OCCCO"]) == 0
  expect Stdout.out == pinned.output("shorter_than_copies")
}

test "copies that have no moves are called the shortest" {
  expect rebuild(["--effort", "1", "200 fructose", "200 C(O)C1C(O)C(O)C(O)(CO)O1"]) == 0
  expect Stdout.out.contains("\nMoves: 0, which is ")
  expect Stdout.out.contains("No card can take fewer moves.")
}

test "a spare molecule doesn't lengthen the card" {
  set_time_limit(120s)
  expect rebuild(["7 glucose", "3 sucrose + 3 water + glucose"]) == 0
  expect Stdout.out == pinned.output("spare_glucose")
}

test "a lesson that has only spares takes no moves, at any effort" {
  expect rebuild(["--effort", "0", "glucose + 2 fructose", "fructose + glucose + fructose"]) == 0
  expect Stdout.out == pinned.output("only_spares")
}

test "a whole class's molecules in another order take no moves" {
  expect rebuild(["30 glucose + 31 fructose", "31 fructose + 30 glucose"]) == 0
  expect Stdout.out.contains("\nMoves: 0, which is ")
}

test "copies that tie with the rest's card leave the last molecule of each copy untouched" {
  expect rebuild(["--effort", "1", "8 fructose", "6 glucose + 2 fructose"]) == 0
  expect Stdout.out == pinned.output("copies_with_spares")
}

fn printed_moves(start: Terms, target: Terms, effort: Int) -> Int {
  Stdout.out.clear()
  expect rebuild(["--effort", "{effort}", plain.written(start), plain.written(target)]) == 0
  Stdout.out.lines().count(line => line.contains(" a stick between "))
}

test "any lesson that's repeated k times takes at most k times the moves" {
  var rng = random.new(each(0..100))
  (start, target) = plain.random_single_lesson(edit rng)
  times = 2 + rng.below(11)
  effort = rng.below(2)
  expect printed_moves(plain.repeated(start, times), plain.repeated(target, times), effort)
    <= times * printed_moves(start, target, effort)
}

test "spares never add a move to a lesson, and repeating it k times takes at most k times as many" {
  var rng = random.new(each(0..100))
  (from, to) = plain.random_single_lesson(edit rng)
  copies = 1 + rng.below(3)
  (start, target) =
    plain.with_spares(plain.repeated(from, copies), plain.repeated(to, copies), edit rng)
  effort = rng.below(2)
  (ours, theirs) = (plain.without_spares(start, target), plain.without_spares(target, start))
  expect printed_moves(start, target, effort) <= printed_moves(ours, theirs, effort)

  var divisor = 0
  for (count, _) in start + target { divisor = divisor.gcd(count) }
  single = printed_moves(plain.divided(start, divisor), plain.divided(target, divisor), effort)
  times = 2 + rng.below(4)
  expect printed_moves(plain.repeated(start, times), plain.repeated(target, times), effort)
    <= times * divisor * single
}
