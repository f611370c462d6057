// The old module gives a wrong answer or none, or the output can't be written.
import sim
import ../main { rebuild, rebuild_booklet, seen, water_lesson }
import ../old_module { OldModel, OldModule }
import ../parts { Mismatch }

with main

test "a wrong answer from the old module gives no card" {
  OldModule.match_atoms.answer_next(:ok([1, 0, 2]))
  expect rebuild(["water", "water"]) == 3 and Stdout.out == ""
}

test "a wrong answer from the old module about the single lesson gives no card" {
  OldModule.match_atoms.answer_next(:ok([0, 1, 2, 3, 4, 5]))
  OldModule.match_atoms.answer_next(:ok([1, 0, 2]))
  expect rebuild(["2 water", "2 water"]) == 3 and Stdout.out == ""
}

test "a wrong answer from the old module about the rest gives no card" {
  OldModule.check_parts.answer_next(:ok([]))
  OldModule.check_parts.answer_next(:ok([Mismatch { element: "N", in_start: 2, in_target: 1 }]))
  expect rebuild(["nitrogen + water", "2 [N] + water"]) == 3 and Stdout.out == ""
  expect Log.lines == ["rebuild: the old module's parts check is wrong"]
}

test "sides with the same balls aren't told that they differ, even if the old module says so" {
  OldModule.check_parts.answer_next(:ok([Mismatch { element: "H", in_start: 2, in_target: 1 }]))
  expect rebuild(["water", "water"]) == 3 and Stdout.out == ""
  expect Log.lines == ["rebuild: the old module's parts check is wrong"]
}

test "a wrong answer from the old module ends a booklet before that lesson" {
  OldModule.match_atoms.answer_next(:ok([0, 1, 2]))
  OldModule.match_atoms.answer_next(:ok([1, 0, 2]))
  expect rebuild_booklet(water_lesson.repeat(3)) == 3
  expect Stdout.out.lines().count(line => line.starts_with("Lesson")) == 1
  expect Log.lines == ["rebuild: line 2: the old module's matching is wrong"]
}

// Panics, as a call does if Python's process is lost, in one operation on sides of one size. It's
// otherwise right about any two sides that have their balls in the same order.
type LostModule { in_parts_check: Bool, ball_count: Size }

LostModule is OldModule {
  fn check_parts(self, start: [Text], _target: [Text]) -> OldModule.check_parts {
    if @in_parts_check and start.size == @ball_count { panic("the process ended") }
    :ok([])
  }

  fn match_atoms(self, start: OldModel, _target: OldModel) -> OldModule.match_atoms {
    if start.elements.size == @ball_count { panic("the process ended") }
    :ok(List.filled_by(start.elements.size, atom => Size(atom)))
  }
}

test "whichever call gets no answer, that's the message, with exit code 3 and no summary" {
  sim.allow_panics(2)
  (start, target) = ("4 nitrogen + 2 water", "8 [N] + 2 water")

  // These are the whole lesson, the single one, its rest, that one's single lesson and the rest.
  ball_count = each(14, 7, 4, 2, 8)
  with OldModule = LostModule { in_parts_check: each(true, false), ball_count } {
    expect seen(rebuild([start, target])) == (3, "", ["rebuild: the old module gave no answer"])

    expect rebuild_booklet("{water_lesson}lesson Lost: {start} -> {target}\n{water_lesson}") == 3
    expect Stdout.out.lines().count(line => line.starts_with("Lesson")) == 1
    expect Log.lines == ["rebuild: line 2: the old module gave no answer"]
  }
}

test "a card that can't be written is reported" {
  Stdout.write_unbuffered.answer_next(:failed(:full))
  expect rebuild(["water", "water"]) == 3
  expect Log.lines[0].starts_with("rebuild: the card is incomplete: ")
}

test "a booklet that can't be written is reported" {
  Stdout.write_unbuffered.answer_next(:failed(:full))
  expect rebuild_booklet(water_lesson) == 3
  expect Log.lines[0].starts_with("rebuild: the booklet is incomplete: ")
}
