// The order of a card's steps, and their headings.
import ../main { rebuild, rebuild_booklet }
import ./pinned

with main

test "each of two waters has its own heading, and the numbers run on" {
  expect rebuild(["methane + 2 oxygen", "carbon dioxide + 2 water"]) == 0
  expect Stdout.out == pinned.output("burning_methane")
}

test "a pull goes to the first molecule that it touches" {
  expect rebuild(["acetic acid + ethanol", "ethyl acetate + water"]) == 0
  expect Stdout.out == pinned.output("ester_then_water")
}

test "the target's order decides which molecule is first" {
  expect rebuild(["acetic acid + ethanol", "water + ethyl acetate"]) == 0
  expect Stdout.out == pinned.output("water_then_ester")
}

test "a molecule with no steps has no heading" {
  expect rebuild(["ethene + water + hydrogen", "water + ethane"]) == 0
  expect Stdout.out == pinned.output("untouched_water")
}

test "a molecule may have only pulls, or only adds" {
  expect rebuild(["2 [Na] + Cl[Mg]Cl", "[Mg] + 2 [Na]Cl"]) == 0
  expect Stdout.out == pinned.output("only_pulls_or_adds")
}

test "a card with no moves has no heading" {
  expect rebuild(["ethanol + water", "water + OCC"]) == 0
  expect Stdout.out == pinned.output("no_moves")
}

test "a single card takes a pull early if its own sticks would run out" {
  expect rebuild(["2 [H] + oxygen", "hydrogen + 2 [O]"]) == 0
  expect Stdout.out == pinned.output("early_pull")
}

test "a booklet's card keeps to its own sticks, even if another lesson has more" {
  file = """
    lesson Radicals: 2 [CH3] + BrBr -> ethane + 2 [Br]
    lesson Burning gas: C + 2 oxygen -> carbon dioxide + 2 water

    """
  expect rebuild_booklet(file) == 0
  expect Log.lines == ["rebuild: line 2: C was read as CH4"]
  expect Stdout.out == pinned.output("early_pull_in_booklet")
}

// The first molecule needs a stick that only the oxygen can free.
const short_lesson = "lesson Short: 2 [H] + oxygen -> hydrogen + 2 [O]\n"

fn printed_steps() -> List<Text> {
  Stdout.out.utf8_lossy()
    .lines()
    .filter(line => line.starts_with("Steps") or line.contains(" a stick between "))
    .map(line => "{line.trim()}")
}

test "a booklet's card keeps to its own sticks, even if the box has more" {
  box = each("", "box: 2 H, 2 O, 2 sticks", "box: 2 H, 2 O, 9 sticks")
  expect rebuild_booklet(short_lesson + box) == 0
  expect Stdout.out.ends_with("Smallest box: 2 H, 2 O, 2 sticks\n")
  expect printed_steps() == [
    "Steps for hydrogen:",
    "1. Pull a stick between O1 and O2.",
    "2. Add a stick between H1 and H2.",
    "Steps for [O]:",
    "3. Pull a stick between O1 and O2.",
  ]
}
