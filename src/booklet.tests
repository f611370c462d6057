const good_lesson = "lesson Water: 2 hydrogen + oxygen -> 2 water"

fn messages_for(lines: [Str]) -> List<Text> {
  _ = parse(lines.join("\n")) catch e { return e.messages }
  []
}

fn blamed(lines: [Str]) -> List<Int> {
  messages_for(lines).filter_map(message => message.cut(':').0.trim_prefix("line ").to_int())
}

test "lines come in any order, among comments, blank lines and spaces" {
  lines = [
    "  # My kit",
    " ",
    "\tlesson \t Milk -> yogurt #1 :glucose->2 LACTIC acid ",
    good_lesson,
    "molecule  lactic acid : CC(O)C(=O)O ",
  ]
  parsed = parse(each("", "\u{feff}") + lines.join(each("\n", "\r\n")))
  expect parsed.entries.map(entry => "{entry.line} {entry.title}")
    == ["3 Milk -> yogurt #1", "4 Water"]
  expect parsed.entries[0].start(parsed.holes).title == "glucose"
  expect parsed.entries[0].target(parsed.holes).title == "2 lactic acid"
}

test "a file needs a lesson" {
  expect messages_for([each("", "# lesson A: C -> C", "molecule soot: [C]")])
    == ["the file has no lesson"]
}

test "a mistake in a molecule or a lesson says what's wrong" {
  (line, message) = each(
    ("lessons A: C -> C", "a line has to begin with one of: "),
    (": C -> C", "a line has to begin with one of: "),
    ("lesson C -> C", "the line has no colon"),
    ("lesson : C -> C", "a lesson needs a title"),
    ("lesson A: C", "expected two sides"),
    ("lesson A: C -> C -> C", "expected two sides"),
    ("lesson A: C ->", "in the target, expected molecules"),
    ("lesson Part 1: Burning: C -> C", "in the start, no molecule is named \"Burning: C\""),
    ("lesson A: 33334 water -> C", "in the start, a side may have 100000 balls at most"),
    ("molecule: C", "a molecule needs a name"),
    ("molecule gas:", "\"\" isn't usable SMILES"),
    ("molecule gas: methane", "\"methane\" isn't usable SMILES"),
    ("molecule gas: C#O", "the oxygen ball has 2 holes, and would need 3"),
    ("molecule a+b: C", "can't have + or >"),
    ("molecule a>b: C", "can't have + or >"),
    ("molecule CO: [C]=O", "reads as SMILES"),
    ("molecule C#O: [C]=O", "reads as SMILES"),
    ("molecule [Fe]: [C]", "reads as SMILES"),
    ("molecule 2 butane: C", "reads as a count and a molecule"),
  )
  expect blamed([good_lesson, line]) == [2]
  expect messages_for([good_lesson, line])[0].contains(message)
}

test "a name that's given twice is a mistake the second time" {
  expect messages_for(["molecule wood gas: C", good_lesson, "molecule Wood  Gas: C"])
    == ["line 3: the name \"Wood  Gas\" is given twice"]
}

test "a name can't be a count and a molecule that's named later" {
  expect blamed(["molecule 2 soot: C", "molecule soot: [C]", good_lesson]) == [1]
}

test "every line with a mistake is reported once, in order, and no other" {
  expect blamed([
    "lesson Its own mistake: broken + watter -> C",
    "lesson Not its mistake: broken -> 2 broken",
    "molecule broken: C(",
    "",
    "molecule CO: C(",
    "nonsense",
  ]) == [1, 3, 5, 6]
}
