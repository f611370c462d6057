import random
import ./card { Card }
import ./plain
import ./side

fn moves(start: Model, target: Model) -> Int {
  found = best_matching(start, target, 10_000_000)
  expect found.is_complete
  Card(start, target, found.matching).moves.size
}

fn moves_for(start: Str, target: Str) -> Int {
  moves(side.parse(start).model, side.parse(target).model)
}

test "rebuilds that can be counted by hand" {
  expect moves_for("CCCCO", "OCCCC") == 0
  expect moves_for("2 hydrogen + oxygen", "2 water") == 8
  expect moves_for("ethanol", "dimethyl ether") == 4
  expect moves_for("butane", "isobutane") == 4
  expect moves_for("acetic acid + ethanol", "ethyl acetate + water") == 4
  expect moves_for("methane + 2 oxygen", "carbon dioxide + 2 water") == 16
}

test "no matching of a random model takes fewer moves" {
  parts = side.parse(
    each(
      "C1=CC=C1",
      "O=C=O + OO",
      "NC(=O)N + [S]",
      "7 [C]",
      "4 [C] + 3 [O]",
      "2 Cl + CCl",
      "[S] + [P] + 2 FF + O",
    )
  ).model.balls
  var rng = random.new(1)
  for _ in 0..150 {
    start = plain.random_model(parts, edit rng)
    target = plain.random_model(parts, edit rng)
    expect moves(start, target) == plain.fewest_moves(start, target)
  }
}

test "skipping interchangeable hubs never skips the best matching" {
  (piece, copies) = each(
    ("4 [C]", 2),
    ("2 [C]", 4),
    ("2 [C] + [O]", 3),
    ("[C][O] + [N][H]", 3),
    ("2 [C] + 2 [O] + [H]", 2),
  )
  parts = side.parse(piece).model.balls
  var rng = random.new(2)
  for _ in 0..40 {
    regular = plain.repeated_model(parts, copies, edit rng)
    other = if rng.below(2) == 0 {
      plain.repeated_model(parts, copies, edit rng)
    } else {
      plain.random_model(regular.balls, edit rng)
    }

    fewest = plain.fewest_moves(regular, other)
    expect moves(regular, other) == fewest and moves(other, regular) == fewest
  }
}

test "rings and chains, whose hubs all look alike from close up" {
  shapes = [
    "[C]1[C][C][C][C][C][C][C]1",
    "2 [C]1[C][C][C]1",
    "[C]1[C][C]1 + [C]1[C][C][C][C]1",
    "[C]1=[C][C]=[C][C]=[C][C]=[C]1",
    "[C]12[C]3[C]4[C]1[C]5[C]2[C]3[C]45",
    "2 [C]12[C]3[C]1[C]23",
    "2 [C][C]([C])[C]",
    "[C][C]([C])([C])[C]([C])([C])[C]",
    "[C][C][C][C][C][C][C][C]",
  ]
  start = side.parse(shapes[each(0..shapes.size)]).model
  target = side.parse(shapes[each(0..shapes.size)]).model
  expect moves(start, target) == plain.fewest_moves(start, target)
}
