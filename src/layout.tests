type WordSize = Size where 1 <= it <= 90

// The proofs stop at `wrapped`, since its library makes no claims.
test "breaking a line keeps its words in order, and only one that's too long overhangs" (
  sizes: List<WordSize>,
) {
  var words: List<Text> = ["water"]
  for at, size in sizes { words.push("C{at}-".pad_end(size, 'H')) }
  lines = wrapped(words.join(" "), "  ")
  expect lines.join("\n").words().map(word => "{word}") == words
  expect lines.all(line => line.size <= 78 or line.words().count() == 1)
  expect lines[0].starts_with("  w") and lines[1..].all(line => line.starts_with("    C"))
}

test "step numbers run on from one molecule to the next, and line up" {
  var steps = List.filled(10, Instruction { begins: none, text: "Pull." })
  steps[9].begins = "water"
  expect numbered(steps)[8..].join("\n") == "   9. Pull.\n\nSteps for water:\n  10. Pull."
}

test "a heading isn't wrapped" {
  name = "very ".repeat(20) + "long"
  expect numbered([Instruction { begins: name, text: "Pull." }])
    == ["\nSteps for {name}:\n  1. Pull."]
}

test "an accented letter takes one column" {
  expect wrapped("é".repeat(70) + " C1-H1", "").size == 1
  expect wrapped("é".repeat(71) + " C1-H1", "").size == 2
}
