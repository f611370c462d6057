// Sides that can't be read, are too large or have different balls.
import ../main { rebuild }
import ../old_module { OldModule }

with main

test "a mistake in a molecule says which side it's on" {
  expect rebuild(["water", "C#O"]) == 2 and Stdout.out == ""
  expect Log.lines == [
    "rebuild: TARGET: \"C#O\" is neither a known name nor usable SMILES: "
      + "the oxygen ball has 2 holes, and would need 3.",
  ]
}

test "a count of zero is refused" {
  expect rebuild(["water", "0 water"]) == 2 and Stdout.out == ""
  expect Log.lines == ["rebuild: TARGET: \"0 water\" has a count that's zero or too large"]
}

test "someone who pastes benzene's usual SMILES is told to write its double bonds" {
  expect rebuild(["c1ccccc1", "3 ethyne"]) == 2
  expect Log.lines[0].contains("C1=CC=CC=C1")
}

test "someone who types an unknown name with a capital is shown the names" {
  name = each("Propene", "Sodium")
  expect rebuild([name, each("water", "C1CC1")]) == 2 and Stdout.out == ""
  expect Log.lines[0].contains(
    "no molecule is named \"{name}\". Use SMILES, or one of: acetaldehyde, "
  )
}

test "a side with too many balls is refused, before the parts check" {
  large =
    each("50000 hydrogen + [H]", "33334 water", "1000000000 water", "99999999999999999999 water")
  (name, start, target) = each(("START", large, "water"), ("TARGET", "water", large))
  expect rebuild([start, target]) == 2 and Stdout.out == ""
  expect Log.lines == ["rebuild: {name}: a side may have 100000 balls at most, hydrogens included"]
  expect OldModule.check_parts never called
}

test "if both sides have too many balls, the start is named" {
  expect rebuild(["1000000000 water", "1000000000 water"]) == 2 and Stdout.out == ""
  expect Log.lines == ["rebuild: START: a side may have 100000 balls at most, hydrogens included"]
}

test "a side may have exactly 100000 balls" {
  expect rebuild(["50000 hydrogen", "water"]) == 1 and Stdout.out == ""
  expect Log.lines[0].contains("H is 100000 in the start")
}

test "different parts are named, and no card is printed" {
  expect rebuild(["methane + oxygen", "carbon dioxide + water"]) == 1 and Stdout.out == ""
  expect Log.lines == [
    "rebuild: the two sides need the same balls, but H is 4 in the start and 2 in the target, "
      + "and O is 2 in the start and 3 in the target",
  ]
}

test "different parts are counted for the whole of a repeated lesson" {
  expect rebuild(["3 hydrogen + 3 oxygen", "3 water"]) == 1
  expect Log.lines[0].ends_with("but O is 6 in the start and 3 in the target")
}

test "different parts are counted with the spares" {
  expect rebuild(["2 water", "water + hydrogen"]) == 1
  expect Log.lines[0].ends_with("but O is 2 in the start and 1 in the target")
}
