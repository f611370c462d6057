fn refusals_for(lines: [Str]) -> List<Text> { of_booklet(booklet.parse(lines.join("\n"))) }

test "every lesson that has different balls or doesn't fit is refused" {
  expect refusals_for([
    "box: 2 C, 6 H, 4 O, 12 sticks",
    "molecule soot: C",
    "lesson Burning soot: soot + oxygen -> carbon dioxide",
    "lesson Making ammonia: nitrogen + 3 hydrogen -> 2 ammonia",
    "lesson Water: 2 hydrogen + oxygen -> 2 water",
    "lesson Burning ethanol: ethanol + 3 oxygen -> 2 carbon dioxide + 3 water",
  ])
    == [
      "line 3: the two sides need the same balls, but H is 4 in the start and 0 in the target. "
        + "soot was read as CH4. An atom in brackets gets no unwritten hydrogens, as in [C]=O.",
      "line 4: needs 2 N and the box has 0",
      "line 6: needs 7 O and the box has 4, and needs 14 sticks and the box has 12",
    ]
}

test "each lesson has the whole box" {
  lesson = "lesson Water: 2 hydrogen + oxygen -> 2 water"
  expect refusals_for([lesson, lesson, "box: 4 H, 2 O, 4 sticks"]).is_empty()
}

test "my name is explained even if it replaces a built-in one" {
  expect refusals_for(["molecule Oxygen: O", "lesson A: oxygen + OXYGEN -> methane"])[0]
    .contains(". Oxygen was read as H2O. ")
}
