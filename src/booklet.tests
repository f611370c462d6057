const good_lesson = "lesson Water: 2 hydrogen + oxygen -> 2 water"

fn messages_for(lines: [Str]) -> List<Text> {
  _ = parse(lines.join("\n")) catch e { return e.messages }
  []
}

fn blamed(lines: [Str]) -> List<Int> {
  messages_for(lines).filter_map(message => message.cut(':').0.trim_prefix("line ").to_int())
}

test "lines come in any order, among comments, blank lines and spaces" {
  lines = [
    "  # My kit",
    " ",
    "\tlesson \t Milk -> yogurt #1 :glucose->2 LACTIC acid ",
    good_lesson,
    "molecule  lactic acid : CC(O)C(=O)O ",
  ]
  parsed = parse(each("", "\u{feff}") + lines.join(each("\n", "\r\n")))
  expect parsed.entries.map(entry => "{entry.line} {entry.title}")
    == ["3 Milk -> yogurt #1", "4 Water"]
  expect parsed.entries[0].start(parsed.holes).title == "glucose"
  expect parsed.entries[0].target(parsed.holes).title == "2 lactic acid"
}

test "a file needs a lesson" {
  expect messages_for([each("", "# lesson A: C -> C", "molecule soot: [C]")])
    == ["the file has no lesson"]
}

test "a mistake in a molecule or a lesson says what's wrong" {
  (line, message) = each(
    ("lessons A: C -> C", "a line has to begin with one of: "),
    (": C -> C", "a line has to begin with one of: "),
    ("lesson C -> C", "the line has no colon"),
    ("lesson : C -> C", "a lesson needs a title"),
    ("lesson A: C", "expected two sides"),
    ("lesson A: C -> C -> C", "expected two sides"),
    ("lesson A: C ->", "in the target, expected molecules"),
    ("lesson Part 1: Burning: C -> C", "in the start, no molecule is named \"Burning: C\""),
    ("lesson A: 33334 water -> C", "in the start, a side may have 100000 balls at most"),
    ("molecule: C", "a molecule needs a name"),
    ("molecule gas:", "\"\" isn't usable SMILES"),
    ("molecule gas: methane", "\"methane\" isn't usable SMILES"),
    ("molecule gas: C#O", "the oxygen ball has 2 holes, and would need 3"),
    ("molecule a+b: C", "can't have + or >"),
    ("molecule a>b: C", "can't have + or >"),
    ("molecule CO: [C]=O", "reads as SMILES"),
    ("molecule C#O: [C]=O", "reads as SMILES"),
    ("molecule [Fe]: [C]", "reads as SMILES"),
    ("molecule 2 butane: C", "reads as a count and a molecule"),
  )
  expect blamed([good_lesson, line]) == [2]
  expect messages_for([good_lesson, line])[0].contains(message)
}

test "a name that's given twice is a mistake the second time" {
  expect messages_for(["molecule wood gas: C", good_lesson, "molecule Wood  Gas: C"])
    == ["line 3: the name \"Wood  Gas\" is given twice"]
}

test "a name can't be a count and a molecule that's named later" {
  expect blamed(["molecule 2 soot: C", "molecule soot: [C]", good_lesson]) == [1]
}

test "every line with a mistake is reported once, in order, and no other" {
  expect blamed([
    "lesson Its own mistake: broken + watter -> C",
    "lesson Not its mistake: broken -> 2 broken",
    "molecule broken: C(",
    "",
    "molecule CO: C(",
    "nonsense",
  ]) == [1, 3, 5, 6]
}

test "holes apply to the whole file, and only to the elements that are listed" {
  parsed = parse("lesson A: [Fe] + gas -> [Fe] + C#O\nmolecule gas: C#O\nholes :O  3 ,Fe 1, H 6")
  expect [Element.oxygen, :iron, :hydrogen, :carbon, :zinc].map(each => parsed.holes.in_ball(each))
    == [3, 1, 6, 4, 0]
}

test "what the box doesn't list counts as 0, and there needn't be a box" {
  expect parse("box: 24 sticks , 2  Fe,0 N, 6 C\n{good_lesson}").box?.listing()
    == "6 C, 2 Fe, 24 sticks"
  expect parse("box: 1 C\n{good_lesson}").box?.listing() == "1 C, 0 sticks"
  expect parse("box: {"9".repeat(30)} sticks\n{good_lesson}").box?.sticks == 1 << 56
  expect parse(good_lesson).box is none
}

test "a mistake in the holes or the box says what's wrong" {
  (line, message) = each(
    ("holes:", "expected an element and its holes"),
    ("holes: O 3,", "expected an element and its holes"),
    ("holes: O3", "expected an element and its holes"),
    ("holes: O 0", "O has to have 1 to 6 holes"),
    ("holes: O 7", "O has to have 1 to 6 holes"),
    ("holes: O +3", "O has to have 1 to 6 holes"),
    ("holes: Au 1", "no ball has the symbol \"Au\""),
    ("holes: O 3, O 3", "O is listed twice"),
    ("holes here: O 3", "expected a colon right after holes"),
    ("box:", "expected a count"),
    ("box: C 6", "expected a count"),
    ("box: -1 C", "expected a count"),
    ("box: 6 C 12 H", "expected a count"),
    ("box: 6 c", "no ball has the symbol \"c\""),
    ("box: 0 C, 1 C", "C is listed twice"),
    ("box: 0 sticks, 1 C, 0 sticks", "sticks is listed twice"),
  )
  expect blamed([good_lesson, line]) == [2]
  expect messages_for([good_lesson, line])[0].contains(message)
}

test "the holes and the box are given once at most" {
  expect messages_for([
    "holes: O 3",
    "box: 1 C",
    "holes: Fe 2",
    "box: 1 H",
    "lesson A: [Fe] -> [Fe]",
  ]) == ["line 3: the holes are given twice", "line 4: the box is given twice"]
}

test "a molecule that my balls can't build is a mistake where it's written" {
  expect blamed([
    "holes: O 1, Zn 2",
    "molecule unused: O=O",
    "molecule iron: [Fe]",
    "lesson Built in: water -> water",
    "lesson SMILES: [Zn]=O -> [Zn] + [O]",
    "lesson Fine: [Zn][O] -> [Zn] + [O]",
  ]) == [2, 3, 4, 5]
}

test "a mistyped item of the holes excuses its own element, and no other" {
  expect blamed([
    "holes: {each("Fe 9", "Fe2", "2 fe", "Fe 1, Fe 2")}, S 2",
    "lesson A: [Fe]=O -> [Fe] + [O]",
    "molecule fumes: O=S=O",
    "molecule zinc: [Zn]",
  ]) == [1, 3, 4]
}
