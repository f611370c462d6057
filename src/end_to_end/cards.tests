// What a single card says.
import ../main { rebuild }
import ./pinned

with main

test "a whole card" {
  expect rebuild(["ethene + hydrogen", "ethane"]) == 0
  expect Stdout.out == pinned.output("ethene_to_ethane")
}

test "a card says how many moves it saves" {
  expect rebuild(["C(C)CCO", "OCCCC"]) == 0
  expect Stdout.out.contains("There's no stick to move.\n")
  expect Stdout.out.contains("Moves: 0, which is 6 fewer than the old card's 6.\n")
}

// Each of the three tails takes two pulls and two adds.
test "a fat with three different tails is split and made in the fewest moves" {
  fat = "C(OC(=O)CCCCCCCCCCCCCCC)C(OC(=O)CCCCCCCC=CCCCCCCCC)COC(=O)CCCCCCCC=CCC=CCCCCC + 3 water"
  pieces = "OCC(O)CO + OC(=O)CCCCCCCCCCCCCCC + OC(=O)CCCCCCCC=CCCCCCCCC + OC(=O)CCCCCCCC=CCC=CCCCCC"
  (start, target) = each((pieces, fat), (fat, pieces))
  expect rebuild([start, target]) == 0
  expect Stdout.out.contains("\nMoves: 12,")
    and Stdout.out.contains("No card can take fewer moves.")
}

test "a ring's double bonds stay where they're written" {
  expect rebuild(["salicylic acid", "OC1=C(C(=O)O)C=CC=C1"]) == 0
  expect Stdout.out == pinned.output("ring_as_written")
}

test "a card says when the search stopped early" {
  expect rebuild(["--effort", "0", "CCCCO", "CC(C)CO"]) == 0
  expect Stdout.out.contains("The search stopped early") and not Stdout.out.contains("No card can")
}

test "a card says when it needs more sticks" {
  expect rebuild(["2 [Na] + chlorine", "2 [Na]Cl"]) == 0
  expect Stdout.out.contains("Sticks: 1, and 1 more for the rebuild\n")
  expect Stdout.out.contains("  [Na] (Na): Na2\n")
}

test "a card says when sticks are left over" {
  expect rebuild(["nitrogen", "2 [N]"]) == 0
  expect Stdout.out.contains("Sticks: 3, with 3 left over at the end\n")
  expect Stdout.out.contains("N1#N2")
}

test "long lines are wrapped" {
  expect rebuild(["sucrose", "sucrose"]) == 0
  expect Stdout.out.lines().all(line => line.size <= 78)
}
