import system { FakeEnv, FakeLog, FakeStdout }
import ./old_module { OldModule }
import ./parts { Mismatch }

with Env = FakeEnv.new(), Log = FakeLog.new(), Stdout, Console = FakeStdout.new()

fn rebuild(take arguments: List<Text>) -> u8 {
  Env.arguments = arguments
  main()
}

test "a whole card" {
  expect rebuild(["ethene + hydrogen", "ethane"]) == 0
  expect Stdout.out == """
    ethene + hydrogen -> ethane

    Balls: 2 C, 6 H
    Sticks: 7

    Start with these, and label the balls:
      ethene (C2H4): C1=C2 C1-H1 C1-H2 C2-H3 C2-H4
      hydrogen (H2): H5-H6

    Steps:
      1. Pull a stick between C1 and C2.
      2. Pull a stick between H5 and H6.
      3. Add a stick between C1 and H5.
      4. Add a stick between C2 and H6.

    You now have:
      ethane (C2H6): C1-C2 C1-H1 C1-H2 C1-H5 C2-H3 C2-H4 C2-H6

    Moves: 4, the same as the old card.
    No card can take fewer moves.
    This card is for rebuilding models. It doesn't show how a real reaction goes.

    """
}

test "a card says how many moves it saves" {
  expect rebuild(["C(C)CCO", "OCCCC"]) == 0
  expect Stdout.out.contains("There's no stick to move.\n")
  expect Stdout.out.contains("Moves: 0, which is 6 fewer than the old card's 6.\n")
}

// Each of the three tails takes two pulls and two adds.
test "a fat with three different tails is split and made in the fewest moves" {
  fat = "C(OC(=O)CCCCCCCCCCCCCCC)C(OC(=O)CCCCCCCC=CCCCCCCCC)COC(=O)CCCCCCCC=CCC=CCCCCC + 3 water"
  pieces = "OCC(O)CO + OC(=O)CCCCCCCCCCCCCCC + OC(=O)CCCCCCCC=CCCCCCCCC + OC(=O)CCCCCCCC=CCC=CCCCCC"
  (start, target) = each((pieces, fat), (fat, pieces))
  expect rebuild([start, target]) == 0
  expect Stdout.out.contains("\nMoves: 12,")
    and Stdout.out.contains("No card can take fewer moves.")
}

test "a card says when the search stopped early" {
  expect rebuild(["--effort", "0", "CCCCO", "CC(C)CO"]) == 0
  expect Stdout.out.contains("The search stopped early") and not Stdout.out.contains("No card can")
}

test "a card says when it needs more sticks" {
  expect rebuild(["2 [Na] + chlorine", "2 [Na]Cl"]) == 0
  expect Stdout.out.contains("Sticks: 1, and 1 more for the rebuild\n")
  expect Stdout.out.contains("  [Na] (Na): Na2\n")
}

test "a card says when sticks are left over" {
  expect rebuild(["nitrogen", "2 [N]"]) == 0
  expect Stdout.out.contains("Sticks: 3, with 3 left over at the end\n")
  expect Stdout.out.contains("N1#N2")
}

test "long lines are wrapped" {
  expect rebuild(["sucrose", "sucrose"]) == 0
  expect Stdout.out.lines().all(line => line.size <= 78)
}

test "different parts are named, and no card is printed" {
  expect rebuild(["methane + oxygen", "carbon dioxide + water"]) == 1 and Stdout.out == ""
  expect Log.lines == [
    "rebuild: the two sides need the same balls, but H is 4 in the start and 2 in the target, "
      + "and O is 2 in the start and 3 in the target",
  ]
}

test "a mistake in a molecule says which side it's on" {
  expect rebuild(["water", "C#O"]) == 2 and Stdout.out == ""
  expect Log.lines == [
    "rebuild: TARGET: \"C#O\" is neither a known name nor usable SMILES: "
      + "the oxygen ball has 2 holes, and would need 3.",
  ]
}

test "someone who types a formula is told why it's refused" {
  expect rebuild([each("H2O", "O2", "CO2", "NaCl"), "water"]) == 2
  expect Log.lines[0].ends_with("A formula such as H2O doesn't give the bonds, so it isn't read.")
}

test "someone who pastes benzene's usual SMILES is told to write its double bonds" {
  expect rebuild(["c1ccccc1", "3 ethyne"]) == 2
  expect Log.lines[0].contains("C1=CC=CC=C1")
}

test "someone who types an unknown name with a capital is shown the names" {
  expect rebuild([each("Propene", "Sodium"), "water"]) == 2
  expect Log.lines[0].contains("or one of: acetaldehyde, ")
}

test "a wrong answer from the old module gives no card" {
  OldModule.match_atoms.answer_next([1, 0, 2])
  expect rebuild(["water", "water"]) == 3 and Stdout.out == ""
}

test "sides with the same balls aren't told that they differ, even if the old module says so" {
  OldModule.check_parts.answer_next([Mismatch { element: "H", in_start: 2, in_target: 1 }])
  expect rebuild(["water", "water"]) == 3 and Stdout.out == ""
  expect Log.lines == ["rebuild: the old module's parts check is wrong"]
}

test "a card that can't be written is reported" {
  Stdout.write_unbuffered.answer_next(:failed(:full))
  expect rebuild(["water", "water"]) == 3
  expect Log.lines[0].starts_with("rebuild: the card is incomplete: ")
}
