import random
import sim
import system { FakeDisk, FakeEnv, FakeLog, FakeStdout }
import ./end_to_end/pinned
import ./old_module { OldModel, OldModule }
import ./parts { Mismatch }
import ./plain { Terms }

with Env = FakeEnv.new(), Log = FakeLog.new(), Stdout, Console = FakeStdout.new()
with Fs, Disk, FileInfo, FileControl = FakeDisk.new()

fn rebuild(take arguments: List<Text>) -> u8 {
  Env.arguments = arguments
  main()
}

test "a whole card" {
  expect rebuild(["ethene + hydrogen", "ethane"]) == 0
  expect Stdout.out == pinned.output("ethene_to_ethane")
}

test "each of two waters has its own heading, and the numbers run on" {
  expect rebuild(["methane + 2 oxygen", "carbon dioxide + 2 water"]) == 0
  expect Stdout.out == pinned.output("burning_methane")
}

test "a pull goes to the first molecule that it touches" {
  expect rebuild(["acetic acid + ethanol", "ethyl acetate + water"]) == 0
  expect Stdout.out == pinned.output("ester_then_water")
}

test "the target's order decides which molecule is first" {
  expect rebuild(["acetic acid + ethanol", "water + ethyl acetate"]) == 0
  expect Stdout.out == pinned.output("water_then_ester")
}

test "a molecule with no steps has no heading" {
  expect rebuild(["ethene + water + hydrogen", "water + ethane"]) == 0
  expect Stdout.out == pinned.output("untouched_water")
}

test "a molecule may have only pulls, or only adds" {
  expect rebuild(["2 [Na] + Cl[Mg]Cl", "[Mg] + 2 [Na]Cl"]) == 0
  expect Stdout.out == pinned.output("only_pulls_or_adds")
}

test "a card with no moves has no heading" {
  expect rebuild(["ethanol + water", "water + OCC"]) == 0
  expect Stdout.out == pinned.output("no_moves")
}

test "a card says how many moves it saves" {
  expect rebuild(["C(C)CCO", "OCCCC"]) == 0
  expect Stdout.out.contains("There's no stick to move.\n")
  expect Stdout.out.contains("Moves: 0, which is 6 fewer than the old card's 6.\n")
}

// Each of the three tails takes two pulls and two adds.
test "a fat with three different tails is split and made in the fewest moves" {
  fat = "C(OC(=O)CCCCCCCCCCCCCCC)C(OC(=O)CCCCCCCC=CCCCCCCCC)COC(=O)CCCCCCCC=CCC=CCCCCC + 3 water"
  pieces = "OCC(O)CO + OC(=O)CCCCCCCCCCCCCCC + OC(=O)CCCCCCCC=CCCCCCCCC + OC(=O)CCCCCCCC=CCC=CCCCCC"
  (start, target) = each((pieces, fat), (fat, pieces))
  expect rebuild([start, target]) == 0
  expect Stdout.out.contains("\nMoves: 12,")
    and Stdout.out.contains("No card can take fewer moves.")
}

test "a card says when the search stopped early" {
  expect rebuild(["--effort", "0", "CCCCO", "CC(C)CO"]) == 0
  expect Stdout.out.contains("The search stopped early") and not Stdout.out.contains("No card can")
}

test "a repeated lesson gets copies of the single lesson's card" {
  expect rebuild(["6 glucose", "3 sucrose + 3 water"]) == 0
  expect Stdout.out == pinned.output("three_sucroses")
}

test "a lesson for a class of thirty takes thirty times the moves of one" {
  expect rebuild(["60 glucose", "30 sucrose + 30 water"]) == 0
  expect Stdout.out.contains("\nMoves: 240, which is 898 fewer than the old card's 1138.\n")
}

test "a card is copied at a low effort too" {
  expect rebuild(["--effort", "1", "3 fructose", "3 glucose"]) == 0
  expect Stdout.out == pinned.output("three_glucoses")
}

test "a repeated lesson keeps its own card if copies would take more moves" {
  expect rebuild(["2 butane + 2 OCCO", "2 propane + 2 OCCCO"]) == 0
  expect Stdout.out == pinned.output("shorter_than_copies")
}

test "copies that have no moves are called the shortest" {
  expect rebuild(["--effort", "1", "200 fructose", "200 C(O)C1C(O)C(O)C(O)(CO)O1"]) == 0
  expect Stdout.out.contains("\nMoves: 0, which is ")
  expect Stdout.out.contains("No card can take fewer moves.")
}

test "a spare molecule doesn't lengthen the card" {
  expect rebuild(["7 glucose", "3 sucrose + 3 water + glucose"]) == 0
  expect Stdout.out == pinned.output("spare_glucose")
}

test "a lesson that has only spares takes no moves, at any effort" {
  expect rebuild(["--effort", "0", "glucose + 2 fructose", "fructose + glucose + fructose"]) == 0
  expect Stdout.out == pinned.output("only_spares")
}

test "a whole class's molecules in another order take no moves" {
  expect rebuild(["30 glucose + 31 fructose", "31 fructose + 30 glucose"]) == 0
  expect Stdout.out.contains("\nMoves: 0, which is ")
}

fn printed_moves(start: Terms, target: Terms, effort: Int) -> Int {
  Stdout.out.clear()
  expect rebuild(["--effort", "{effort}", plain.written(start), plain.written(target)]) == 0
  Stdout.out.lines().count(line => line.contains(" a stick between "))
}

test "any lesson that's repeated k times takes at most k times the moves" {
  var rng = random.new(each(0..100))
  (start, target) = plain.random_single_lesson(edit rng)
  times = 2 + rng.below(11)
  effort = rng.below(2)
  expect printed_moves(plain.repeated(start, times), plain.repeated(target, times), effort)
    <= times * printed_moves(start, target, effort)
}

test "spares never add a move to a lesson, and repeating it k times takes at most k times as many" {
  var rng = random.new(each(0..100))
  (from, to) = plain.random_single_lesson(edit rng)
  copies = 1 + rng.below(3)
  (start, target) =
    plain.with_spares(plain.repeated(from, copies), plain.repeated(to, copies), edit rng)
  effort = rng.below(2)
  (ours, theirs) = (plain.without_spares(start, target), plain.without_spares(target, start))
  expect printed_moves(start, target, effort) <= printed_moves(ours, theirs, effort)

  var divisor = 0
  for (count, _) in start + target { divisor = divisor.gcd(count) }
  single = printed_moves(plain.divided(start, divisor), plain.divided(target, divisor), effort)
  times = 2 + rng.below(4)
  expect printed_moves(plain.repeated(start, times), plain.repeated(target, times), effort)
    <= times * divisor * single
}

test "a card says when it needs more sticks" {
  expect rebuild(["2 [Na] + chlorine", "2 [Na]Cl"]) == 0
  expect Stdout.out.contains("Sticks: 1, and 1 more for the rebuild\n")
  expect Stdout.out.contains("  [Na] (Na): Na2\n")
}

test "a card says when sticks are left over" {
  expect rebuild(["nitrogen", "2 [N]"]) == 0
  expect Stdout.out.contains("Sticks: 3, with 3 left over at the end\n")
  expect Stdout.out.contains("N1#N2")
}

test "long lines are wrapped" {
  expect rebuild(["sucrose", "sucrose"]) == 0
  expect Stdout.out.lines().all(line => line.size <= 78)
}

test "different parts are named, and no card is printed" {
  expect rebuild(["methane + oxygen", "carbon dioxide + water"]) == 1 and Stdout.out == ""
  expect Log.lines == [
    "rebuild: the two sides need the same balls, but H is 4 in the start and 2 in the target, "
      + "and O is 2 in the start and 3 in the target",
  ]
}

test "when the parts differ, someone who meant a gas is told how their SMILES was read" {
  expect rebuild(["2 CO + oxygen", "2 carbon dioxide"]) == 1 and Stdout.out == ""
  expect Log.lines == [
    "rebuild: the two sides need the same balls, but H is 8 in the start and 0 in the target. "
      + "CO was read as CH4O. An atom in brackets gets no unwritten hydrogens, as in [C]=O.",
  ]
}

test "the target's SMILES is explained too" {
  expect rebuild(["carbon dioxide", "C + O=O"]) == 1 and Stdout.out == ""
  expect Log.lines[0].contains(". C was read as CH4, and O=O was read as O2. ")
}

// Each has its formula if it's SMILES. Methane, methanol and water are here both ways.
const molecules: List<(Text, Text?)> = [
  ("methane", none),
  ("Methanol", none),
  ("WATER", none),
  ("carbon  monoxide", none),
  ("C", "CH4"),
  ("CO", "CH4O"),
  ("OC", "CH4O"),
  ("NO", "H3NO"),
  ("O", "H2O"),
  ("Cl", "HCl"),
  ("[C]=O", "CO"),
]

test "the message gives each SMILES molecule's formula once, in the order written, and no name's" {
  var rng = random.new(each(0..200)), sides: List<List<Text>> = [[], []], readings = List<Text>()
  for edit terms in sides {
    for _ in 0..1 + rng.below(4) {
      (name, formula) = molecules[rng.below(molecules.size)]
      terms.push("{1 + rng.below(3)} {name}")
      if formula is some(known) { readings.push_unique("{name} was read as {known}") }
    }
  }

  // The target can't have this much nitrogen, so the parts differ.
  expect rebuild([sides[0].join(" + ") + " + 7 nitrogen", sides[1].join(" + ")]) == 1
  (counts, rest) = Log.lines[0].cut_text(". ")
  expect counts.starts_with("rebuild: the two sides need the same balls, but ")
  expect counts.ends_with(" in the target")
  if readings.is_empty() {
    expect rest is none
  } else {
    expect rest
      == readings.join(", and ") + ". An atom in brackets gets no unwritten hydrogens, as in [C]=O."
  }
}

test "a textbook equation that balances as SMILES gets its card, with warnings" {
  expect rebuild(["2 C + oxygen", "2 CO"]) == 0
  expect Log.lines == ["rebuild: C was read as CH4", "rebuild: CO was read as CH4O"]
  expect Stdout.out == pinned.output("carbon_read_as_methane")
}

// Each has its formula if it's to be warned of.
const lookalikes: List<(Text, Text?)> = [
  ("C", "CH4"),
  ("CO", "CH4O"),
  ("OC", "CH4O"),
  ("Cl", "HCl"),
  ("CCl", "CH3Cl"),
  ("ClC", "CH3Cl"),
  ("COS", "CH4OS"),
  ("NOBr", "H2BrNO"),
  ("P", "H3P"),
  ("CCO", none),
  ("OCO", none),
  ("ClCCl", none),
  ("C=O", none),
  ("C-O", none),
  ("C(O)", none),
  ("C1NO1", none),
  ("ICl", none),
  ("FOCl", none),
  ("[C]", none),
  ("[CH4]", none),
]

// Returns the two sides of a lesson, which have the same molecules, and the warnings that it needs.
fn lesson_of_lookalikes(names: [Text], edit rng: random.Rng) -> (Text, Text, List<Text>) {
  var start = List.filled_by(1 + rng.below(4), _ => lookalikes[rng.below(lookalikes.size)])
  start.push((names[rng.below(names.size)], none))
  var target = copy start

  // One molecule is only written as SMILES in the target.
  start.push(("ammonia", none))
  target.push(("N", "H3N"))
  rng.shuffle(edit target)
  var expected = List<Text>()
  for (text, formula) in start + target {
    if formula is some(known) { expected.push_unique("{text} was read as {known}") }
  }

  (
    start.map(((text, _)) => "2 {text}").join(" + "),
    target.map(((text, _)) => "2{text}").join("+"),
    expected,
  )
}

test "each SMILES that looks like a formula is warned of once, in the order written" {
  var rng = random.new(each(0..100))
  (start, target, expected) = lesson_of_lookalikes(["methane", "WATER"], edit rng)
  expect rebuild(["--effort", "0", start, target]) == 0
  expect Log.lines.map(line => "{line}") == expected.map(warning => "rebuild: {warning}")
}

test "each line of a booklet gets its own warnings, and using a name gets none" {
  var rng = random.new(each(0..100))
  var file = "molecule co: C\n" + water_lesson
  var expected: List<Text> = ["rebuild: line 1: C was read as CH4"]
  for line in 3..=7 {
    if rng.below(2) == 0 {
      (text, formula) = lookalikes[rng.below(lookalikes.size)]
      file.add("molecule unused {line}: {text}\n")
      if formula is some(known) {
        expected.push("rebuild: line {line}: {text} was read as {known}")
      }
    } else {
      (start, target, own) = lesson_of_lookalikes(["methanol", "Co"], edit rng)
      file.add("lesson Any: {start} -> {target}\n")
      for warning in own { expected.push("rebuild: line {line}: {warning}") }
    }
  }

  expect rebuild_booklet(file, ["--effort", "0"]) == 0
  expect Log.lines.map(line => "{line}") == expected
}

test "sides that are refused get no warning" {
  (target, exit_code) = each(("CO", 1), ("CH4", 2), ("99999 C", 2))
  expect rebuild(["C", target]) == exit_code and Log.lines.size == 1
}

test "a booklet that's refused gets no warning, even for its good lines" {
  (line, exit_code) = each(("lesson B: C -> CO", 1), ("box: 1 C", 1), ("nonsense", 2))
  expect rebuild_booklet("molecule gas: CO\nlesson A: C -> C\n{line}") == exit_code
  expect Log.lines.size == 1
}

test "different parts are counted for the whole of a repeated lesson" {
  expect rebuild(["3 hydrogen + 3 oxygen", "3 water"]) == 1
  expect Log.lines[0].ends_with("but O is 6 in the start and 3 in the target")
}

test "different parts are counted with the spares" {
  expect rebuild(["2 water", "water + hydrogen"]) == 1
  expect Log.lines[0].ends_with("but O is 2 in the start and 1 in the target")
}

test "a mistake in a molecule says which side it's on" {
  expect rebuild(["water", "C#O"]) == 2 and Stdout.out == ""
  expect Log.lines == [
    "rebuild: TARGET: \"C#O\" is neither a known name nor usable SMILES: "
      + "the oxygen ball has 2 holes, and would need 3.",
  ]
}

test "a side with too many balls is refused, before the parts check" {
  large =
    each("50000 hydrogen + [H]", "33334 water", "1000000000 water", "99999999999999999999 water")
  (name, start, target) = each(("START", large, "water"), ("TARGET", "water", large))
  expect rebuild([start, target]) == 2 and Stdout.out == ""
  expect Log.lines == ["rebuild: {name}: a side may have 100000 balls at most, hydrogens included"]
  expect OldModule.check_parts never called
}

test "if both sides have too many balls, the start is named" {
  expect rebuild(["1000000000 water", "1000000000 water"]) == 2 and Stdout.out == ""
  expect Log.lines == ["rebuild: START: a side may have 100000 balls at most, hydrogens included"]
}

test "a side may have exactly 100000 balls" {
  expect rebuild(["50000 hydrogen", "water"]) == 1 and Stdout.out == ""
  expect Log.lines[0].contains("H is 100000 in the start")
}

test "someone who types a formula is told why it's refused" {
  expect rebuild([each("H2O", "O2", "CO2", "NaCl"), "water"]) == 2
  expect Log.lines[0].ends_with("A formula such as H2O doesn't give the bonds, so it isn't read.")
}

test "someone who pastes benzene's usual SMILES is told to write its double bonds" {
  expect rebuild(["c1ccccc1", "3 ethyne"]) == 2
  expect Log.lines[0].contains("C1=CC=CC=C1")
}

test "someone who types an unknown name with a capital is shown the names" {
  expect rebuild([each("Propene", "Sodium"), "water"]) == 2
  expect Log.lines[0].contains("or one of: acetaldehyde, ")
}

test "a wrong answer from the old module gives no card" {
  OldModule.match_atoms.answer_next(:ok([1, 0, 2]))
  expect rebuild(["water", "water"]) == 3 and Stdout.out == ""
}

test "a wrong answer from the old module about the single lesson gives no card" {
  OldModule.match_atoms.answer_next(:ok([0, 1, 2, 3, 4, 5]))
  OldModule.match_atoms.answer_next(:ok([1, 0, 2]))
  expect rebuild(["2 water", "2 water"]) == 3 and Stdout.out == ""
}

test "a wrong answer from the old module about the rest gives no card" {
  OldModule.check_parts.answer_next(:ok([]))
  OldModule.check_parts.answer_next(:ok([Mismatch { element: "N", in_start: 2, in_target: 1 }]))
  expect rebuild(["nitrogen + water", "2 [N] + water"]) == 3 and Stdout.out == ""
  expect Log.lines == ["rebuild: the old module's parts check is wrong"]
}

test "sides with the same balls aren't told that they differ, even if the old module says so" {
  OldModule.check_parts.answer_next(:ok([Mismatch { element: "H", in_start: 2, in_target: 1 }]))
  expect rebuild(["water", "water"]) == 3 and Stdout.out == ""
  expect Log.lines == ["rebuild: the old module's parts check is wrong"]
}

test "a card that can't be written is reported" {
  Stdout.write_unbuffered.answer_next(:failed(:full))
  expect rebuild(["water", "water"]) == 3
  expect Log.lines[0].starts_with("rebuild: the card is incomplete: ")
}

fn rebuild_booklet(file: Str, options: [Text] = []) -> u8 {
  Fs.files["kit.txt"] = copy file.bytes
  rebuild(options + ["--booklet", "kit.txt"])
}

test "a whole booklet, with my names and my box" {
  expect rebuild_booklet(pinned.kit("starter_kit")) == 0
  expect Stdout.out == pinned.output("starter_kit")
}

test "a booklet with my own holes and metals" {
  expect rebuild_booklet(pinned.kit("metals")) == 0
  expect Stdout.out == pinned.output("metals")
}

test "a booklet lists the lessons that stopped early, at the effort that was given" {
  expect rebuild_booklet(pinned.kit("stopped_early"), ["--effort", "0"]) == 0
  expect Stdout.out == pinned.output("stopped_early")
}

test "a booklet's headings have my names" {
  expect rebuild_booklet(pinned.kit("zinc_and_peroxide")) == 0
  expect Stdout.out == pinned.output("zinc_and_peroxide")
}

test "the box needs the sticks that a rebuild adds" {
  file = """
    box: 2 H, 2 Cl, 1 Zn, 2 sticks
    holes: Zn 2

    lesson Zinc in acid: [Zn] + 2 hydrogen chloride -> Cl[Zn]Cl + hydrogen

    """
  expect rebuild_booklet(file) == 1 and Stdout.out == ""
  expect Log.lines.any(line => line.contains("line 4: needs 3 sticks and the box has 2"))
  expect OldModule.match_atoms never called
}

test "a lesson that doesn't fit lists each shortage" {
  file = """
    box: 2 C, 6 H, 4 O, 12 sticks
    molecule soot: C
    lesson Burning soot: soot + oxygen -> carbon dioxide
    lesson Making ammonia: nitrogen + 3 hydrogen -> 2 ammonia
    lesson Burning ethanol: ethanol + 3 oxygen -> 2 carbon dioxide + 3 water

    """
  expect rebuild_booklet(file) == 1 and Stdout.out == ""
  expect Log.lines.any(
    line => line.contains(
      "line 5: needs 7 O and the box has 4, and needs 14 sticks and the box has 12"
    )
  )
  expect OldModule.match_atoms never called
}

test "a lesson with different balls says how my name was read" {
  file = """
    molecule soot: C
    lesson Burning soot: soot + oxygen -> carbon dioxide

    """
  expect rebuild_booklet(file) == 1 and Stdout.out == ""
  expect Log.lines.any(line => line.contains("soot was read as CH4"))
  expect OldModule.match_atoms never called
}

test "a mistake in the file comes before different balls" {
  file = """
    lesson Burning sulfur: [S] + oxygen -> O=S=O
    lesson Not balanced: methane -> water
    # My sulfur has only two holes.
    holes: S 2

    """
  expect rebuild_booklet(file) == 2 and Stdout.out == ""
  expect Log.lines.any(line => line.contains("line 1:"))
  expect OldModule.match_atoms never called
}

test "a name that reads as SMILES gives no booklet" {
  file = """
    molecule rust: O=[Fe]O[Fe]=O

    molecule CO: [C]=O
    lesson Water: 2 hydrogen + oxygen -> 2 water

    """
  expect rebuild_booklet(file) == 2 and Stdout.out == ""
  expect Log.lines.any(line => line.contains("line 3:"))
  expect OldModule.match_atoms never called
}

// The first molecule needs a stick that only the oxygen can spare.
const short_lesson = "lesson Short: 2 [H] + oxygen -> hydrogen + 2 [O]\n"

fn printed_steps() -> List<Text> {
  Stdout.out.utf8_lossy()
    .lines()
    .filter(line => line.starts_with("Steps") or line.contains(" a stick between "))
    .map(line => "{line.trim()}")
}

test "a card never takes more sticks than the smallest box has" {
  box = each("", "box: 2 H, 2 O, 2 sticks", "box: 2 H, 2 O, 9 sticks")
  expect rebuild_booklet(short_lesson + box) == 0
  expect Stdout.out.ends_with("Smallest box: 2 H, 2 O, 2 sticks\n")
  expect printed_steps() == [
    "Steps for hydrogen:",
    "1. Pull a stick between O1 and O2.",
    "2. Add a stick between H1 and H2.",
    "Steps for [O]:",
    "3. Pull a stick between O1 and O2.",
  ]
}

test "a single card takes a pull early if its own sticks would run out" {
  expect rebuild(["2 [H] + oxygen", "hydrogen + 2 [O]"]) == 0
  expect Stdout.out == pinned.output("early_pull")
}

test "a booklet's card keeps to its own sticks, even if another lesson has more" {
  file = """
    lesson Radicals: 2 [CH3] + BrBr -> ethane + 2 [Br]
    lesson Burning gas: C + 2 oxygen -> carbon dioxide + 2 water

    """
  expect rebuild_booklet(file) == 0
  expect Log.lines == ["rebuild: line 2: C was read as CH4"]
  expect Stdout.out == pinned.output("early_pull_in_booklet")
}

test "my name replaces a built-in one, even if it's pasted with a no-break space" {
  file = """
    holes: O 3
    molecule carbon\u{a0}monoxide: [C]#[O]
    lesson Burning: 2 carbon monoxide + oxygen -> 2 carbon dioxide

    """
  expect rebuild_booklet(file) == 0
  expect Stdout.out == pinned.output("own_carbon_monoxide")
}

test "a no-break space doesn't hide that a name reads as SMILES" {
  expect rebuild_booklet("molecule CO\u{a0}: [C]=O\nlesson Same: CO -> CO\n") == 2
  expect Stdout.out == "" and Log.lines == ["rebuild: line 1: the name \"CO\" reads as SMILES"]
}

test "START and TARGET may have pasted spaces" {
  expect rebuild(["2\u{202f}hydrogen\u{a0}peroxide", "2 water\u{2009}+\u{2009}oxygen"]) == 0
  expect Stdout.out == pinned.output("peroxide_to_water")
}

// These are all of Unicode's category Zs.
const every_space = " \u{a0}\u{1680}\u{2000}\u{2001}\u{2002}\u{2003}\u{2004}\u{2005}\u{2006}"
  + "\u{2007}\u{2008}\u{2009}\u{200a}\u{202f}\u{205f}\u{3000}"

fn with_any_spaces(text: Str, edit rng: random.Rng) -> Text {
  choices = every_space.char_list()
  var pasted = ""
  for char in text.chars {
    pasted.push_char(if char == ' ' { choices[rng.below(choices.size)] } else { char })
  }

  pasted
}

// Returns all that a user saw of a run, and clears it for the next.
fn seen(exit_code: u8) -> (u8, Text, List<Text>) {
  shown = (exit_code, Stdout.out.utf8_lossy(), Log.lines.map(line => "{line}"))
  Stdout.out.clear()
  Log.lines.clear()
  shown
}

test "any space in START or TARGET gives the card or the message that a plain one does" {
  var rng = random.new(each(0..30))
  (start, exit_code) =
    each((" 2  carbon  monoxide + O=O ", 0), ("2 CO ", 1), ("wood gas", 2), (" ", 2))
  target = " 2 carbon dioxide "
  typed = seen(rebuild([start, target]))
  expect typed.0 == exit_code
  expect seen(rebuild([with_any_spaces(start, edit rng), with_any_spaces(target, edit rng)]))
    == typed
}

test "any space in a file gives the booklet or the messages that a plain one does" {
  var rng = random.new(each(0..30))
  (last_line, exit_code) = each(
    (" lesson  Wood  gas : 2 wood  gas + O=O -> 2 CO ", 0),
    ("lesson Too large: 3 wood gas -> 3 methane", 1),
    ("molecule Wood gas: C", 2),
    ("molecule 2 butane : C", 2),
    ("lesson  : C -> C", 2),
  )
  file = [
    " # My kit",
    "  ",
    " holes : O 3 , Fe 2 ",
    "box: 2 C, 8 H, 2 O, 10 sticks",
    "molecule wood  gas : C ",
    last_line,
  ].join("\n")
  typed = seen(rebuild_booklet(file))
  expect typed.0 == exit_code
  expect seen(rebuild_booklet(with_any_spaces(file, edit rng))) == typed
}

const water_lesson = "lesson Water: water -> water\n"

test "START or TARGET beside --booklet is refused" {
  Fs.files["kit.txt"] = copy water_lesson.bytes
  arguments = each("C --booklet kit.txt", "C C --booklet=kit.txt", "--booklet kit.txt C")
  expect rebuild(arguments.words().map(word => "{word}")) == 2 and Stdout.out == ""
  expect Log.lines[0].starts_with("rebuild: --booklet goes in place of START and TARGET")
}

test "without --booklet, there have to be just two sides" {
  (count, word) = each((0, "few"), (1, "few"), (3, "many"))
  expect rebuild(List.filled(count, "water")) == 2
  expect Log.lines == ["rebuild: too {word} arguments for START TARGET: expected 2 (see --help)"]
}

test "a file that's missing or isn't text gives no booklet" {
  Fs.files["picture"] = [0xff]
  name = each("missing.txt", "picture")
  expect rebuild(["--booklet", name]) == 2 and Stdout.out == ""
  expect Log.lines[0].contains(name)
}

test "a wrong answer from the old module ends a booklet before that lesson" {
  OldModule.match_atoms.answer_next(:ok([0, 1, 2]))
  OldModule.match_atoms.answer_next(:ok([1, 0, 2]))
  expect rebuild_booklet(water_lesson.repeat(3)) == 3
  expect Stdout.out.lines().count(line => line.starts_with("Lesson")) == 1
  expect Log.lines == ["rebuild: line 2: the old module's matching is wrong"]
}

// Panics, as a call does if Python's process is lost, in one operation on sides of one size. It's
// otherwise right about any two sides that have their balls in the same order.
type LostModule { in_parts_check: Bool, ball_count: Size }

LostModule is OldModule {
  fn check_parts(self, start: [Text], _target: [Text]) -> OldModule.check_parts {
    if @in_parts_check and start.size == @ball_count { panic("the process ended") }
    :ok([])
  }

  fn match_atoms(self, start: OldModel, _target: OldModel) -> OldModule.match_atoms {
    if start.elements.size == @ball_count { panic("the process ended") }
    :ok(List.filled_by(start.elements.size, atom => Size(atom)))
  }
}

test "whichever call gets no answer, that's the message, with exit code 3 and no summary" {
  sim.allow_panics(2)
  (start, target) = ("4 nitrogen + 2 water", "8 [N] + 2 water")

  // These are the whole lesson, the single one, its rest, that one's single lesson and the rest.
  ball_count = each(14, 7, 4, 2, 8)
  with OldModule = LostModule { in_parts_check: each(true, false), ball_count } {
    expect seen(rebuild([start, target])) == (3, "", ["rebuild: the old module gave no answer"])

    expect rebuild_booklet("{water_lesson}lesson Lost: {start} -> {target}\n{water_lesson}") == 3
    expect Stdout.out.lines().count(line => line.starts_with("Lesson")) == 1
    expect Log.lines == ["rebuild: line 2: the old module gave no answer"]
  }
}

test "a booklet that can't be written is reported" {
  Stdout.write_unbuffered.answer_next(:failed(:full))
  expect rebuild_booklet(water_lesson) == 3
  expect Log.lines[0].starts_with("rebuild: the booklet is incomplete: ")
}

test "a booklet has the cards that the command prints alone, and a box that only just fits" {
  var rng = random.new(each(0..60)), file = "", pages = List<Text>()
  options: List<Text> = ["--effort", "{rng.below(2)}"]
  for number in 1..=1 + rng.below(3) {
    (from, to) = plain.random_single_lesson(edit rng)
    times = 1 + rng.below(3)
    (start, target) =
      (plain.written(plain.repeated(from, times)), plain.written(plain.repeated(to, times)))
    expect rebuild(options + [start, target]) == 0
    file.add("lesson Any: {start} -> {target}\n")
    pages.push("Lesson {number}: Any\n\n{Stdout.out.utf8_lossy()}\n")
    Stdout.out.clear()
  }

  file.add("holes: H {1 + rng.below(6)}, Na {1 + rng.below(6)}, O {2 + rng.below(5)}, N 3, C 6\n")
  expect rebuild_booklet(file, options) == 0

  printed = Stdout.out.utf8_lossy()
  box = (printed.cut_text("Smallest box: ").1 else panic("no box is given")).trim()
  expect printed.starts_with(pages.join("") + "Lessons: ")
  expect rebuild_booklet("{file}box: {box}", options) == 0
  Stdout.out.clear()
  items = box.split_text(", ").map(item => "{item}")
  for at, item in items {
    (digits, some(part)) = item.cut(' ') else panic("an item has two words")
    count = digits.to_int() else panic("an item begins with its count")
    var fewer = copy items
    fewer[at] = "{count - 1} {part}"
    expect rebuild_booklet("{file}box: {fewer.join(", ")}", options) == 1 and Stdout.out == ""
    expect Log.lines.last()?.ends_with(": needs {item} and the box has {count - 1}") == true
  }
}
