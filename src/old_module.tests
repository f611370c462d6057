import random
import ./kit { Element }
import ./plain
import ./side

fn atoms_for(start: Str, target: Str) -> List<Size> {
  checked_matching(side.parse(start).model, side.parse(target).model).atom_of
}

test "Python matches atoms by their neighbors" {
  expect atoms_for("CCO", "OCC") == [2, 1, 0, 6, 7, 8, 4, 5, 3]
}

test "Python tells a multiple bond from a single one" {
  expect atoms_for("[C][C] + [C]=[C] + [C]#[C]", "[C]#[C] + [C][C] + [C]=[C]") == [2, 3, 4, 5, 0, 1]
}

test "Python's matching follows the old rule, for the models that were asked for" {
  parts = side.parse(each("8 [C]", "acetic acid", "urea + [S] + [P]", "2 CCl + O=O")).model.balls
  var rng = random.new(4)
  for _ in 0..100 {
    start = plain.random_model(parts, edit rng)
    target = plain.random_model(parts, edit rng)
    expect checked_matching(start, target).atom_of == plain.neighbor_matching(start, target)
  }
}

test "Python reports the parts that differ" {
  expect atoms_for("hydrogen + oxygen", "water") fails :different_parts([
    Mismatch { element: "O", in_start: 2, in_target: 1 },
  ])
}

test "a matching that repeats, drops, invents or changes an atom is refused" {
  OldModule.match_atoms.answer_next(
    :ok(each([0, 1, 1], [0, 1], [0, 1, 2, 3], [0, 1, 3], [1, 0, 2]))
  )
  expect atoms_for("water", "water") fails :wrong_matching
}

test "a reply that can't be read is no answer" {
  if each(true, false) {
    OldModule.check_parts.answer_next(:malformed)
  } else {
    OldModule.match_atoms.answer_next(:malformed)
  }

  expect atoms_for("water", "water") fails :no_answer
}

test "different parts are refused even if the parts check passes them" {
  OldModule.check_parts.answer_next(:ok([]))
  expect atoms_for("hydrogen", "oxygen") fails :wrong_parts_check
  expect OldModule.match_atoms never called
}

test "a parts check that drops, invents, repeats or miscounts a difference is refused" {
  hydrogen = Mismatch { element: "H", in_start: 4, in_target: 2 }
  oxygen = Mismatch { element: "O", in_start: 0, in_target: 2 }
  OldModule.check_parts.answer_next(
    :ok(
      each<List<Mismatch>>(
        [hydrogen],
        [Mismatch { element: "C", in_start: 1, in_target: 1 }, hydrogen, oxygen],
        [hydrogen, oxygen, oxygen],
        [Mismatch { element: "H", in_start: 2, in_target: 4 }, oxygen],
      )
    )
  )
  expect atoms_for("methane", "OC=O") fails :wrong_parts_check
}

test "Python's parts check is right for any balls" (start: List<Element>, target: List<Element>) {
  (from, to) = (Model.of(start, []), Model.of(target, []))
  expect checked_matching(from, Model.of(start.reversed(), [])) succeeds
  if start.sorted_by(ball => Int(ball)) == target.sorted_by(ball => Int(ball)) {
    expect checked_matching(from, to) succeeds
  } else {
    expect checked_matching(from, to) fails :different_parts(_)
  }
}
