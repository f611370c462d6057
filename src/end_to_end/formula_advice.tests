// What someone is told who may have written a formula in place of SMILES.
import random
import ../main { rebuild, rebuild_booklet, water_lesson }
import ../old_module { OldModule }
import ./pinned

with main

// Each has some SMILES, the formula that it's read as, and whether it's warned of.
const molecules: List<(Text, Text, Bool)> = [
  ("C", "CH4", true),
  ("CO", "CH4O", true),
  ("OC", "CH4O", true),
  ("NO", "H3NO", true),
  ("O", "H2O", true),
  ("Cl", "HCl", true),
  ("CCl", "CH3Cl", true),
  ("ClC", "CH3Cl", true),
  ("COS", "CH4OS", true),
  ("NOBr", "H2BrNO", true),
  ("P", "H3P", true),
  ("CCO", "C2H6O", false),
  ("OCO", "CH4O2", false),
  ("ClCCl", "CH2Cl2", false),
  ("C=O", "CH2O", false),
  ("C-O", "CH4O", false),
  ("C(O)", "CH4O", false),
  ("C1NO1", "CH3NO", false),
  ("ICl", "ClI", false),
  ("FOCl", "ClFO", false),
  ("[C]", "C", false),
  ("[CH4]", "CH4", false),
  ("[C]=O", "CO", false),
]

test "someone who types a formula is told why it's refused" {
  expect rebuild([each("H2O", "O2", "CO2", "NaCl"), "water"]) == 2
  expect Log.lines[0].ends_with("A formula such as H2O doesn't give the bonds, so it isn't read.")
}

test "when the parts differ, someone who meant a gas is told how their SMILES was read" {
  expect rebuild(["2 CO + oxygen", "2 carbon dioxide"]) == 1 and Stdout.out == ""
  expect Log.lines == [
    "rebuild: the two sides need the same balls, but H is 8 in the start and 0 in the target. "
      + "CO was read as CH4O. An atom in brackets gets no unwritten hydrogens, as in [C]=O.",
  ]
}

test "the target's SMILES is explained too" {
  expect rebuild(["carbon dioxide", "C + O=O"]) == 1 and Stdout.out == ""
  expect Log.lines[0].contains(". C was read as CH4, and O=O was read as O2. ")
}

test "a lesson with different balls says how my name was read" {
  file = """
    molecule soot: C
    lesson Burning soot: soot + oxygen -> carbon dioxide

    """
  expect rebuild_booklet(file) == 1 and Stdout.out == ""
  expect Log.lines.any(line => line.contains("soot was read as CH4"))
  expect OldModule.match_atoms never called
}

test "the message gives each SMILES molecule's formula once, in the order written, and no name's" {
  // Each of these is in `molecules` too, as SMILES.
  names = ["methane", "Methanol", "WATER", "carbon  monoxide"]
  var rng = random.new(each(0..400)), sides: List<List<Text>> = [[], []], readings = List<Text>()
  for edit terms in sides {
    for _ in 0..1 + rng.below(4) {
      count = 1 + rng.below(3)
      if rng.below(3) == 0 {
        terms.push("{count} {names[rng.below(names.size)]}")
      } else {
        (text, formula, _) = molecules[rng.below(molecules.size)]
        terms.push("{count} {text}")
        readings.push_unique("{text} was read as {formula}")
      }
    }
  }

  // The target can't have this much nitrogen, so the parts differ.
  expect rebuild([sides[0].join(" + ") + " + 7 nitrogen", sides[1].join(" + ")]) == 1
  (counts, rest) = Log.lines[0].cut_text(". ")
  expect counts.starts_with("rebuild: the two sides need the same balls, but ")
  expect counts.ends_with(" in the target")
  if readings.is_empty() {
    expect rest is none
  } else {
    expect rest
      == readings.join(", and ") + ". An atom in brackets gets no unwritten hydrogens, as in [C]=O."
  }
}

test "a textbook equation that balances as SMILES gets its card, with warnings" {
  expect rebuild(["2 C + oxygen", "2 CO"]) == 0
  expect Log.lines == ["rebuild: C was read as CH4", "rebuild: CO was read as CH4O"]
  expect Stdout.out == pinned.output("carbon_read_as_methane")
}

test "a booklet warns of an unused molecule, and of SMILES that's my name in another case" {
  file = """
    molecule co: [C]=O
    molecule acid: Cl
    lesson Wood spirit: co + 2 hydrogen -> CO

    """
  expect rebuild_booklet(file) == 0
  expect Log.lines
    == ["rebuild: line 2: Cl was read as HCl", "rebuild: line 3: CO was read as CH4O"]
  expect Stdout.out == pinned.output("wood_spirit")
}

// Returns the two sides of a lesson, which have the same molecules, and the warnings that it needs.
fn lesson_with_warnings(names: [Text], edit rng: random.Rng) -> (Text, Text, List<Text>) {
  var start = List.filled_by(1 + rng.below(4), _ => molecules[rng.below(molecules.size)])
  start.push((names[rng.below(names.size)], "", false))
  var target = copy start

  // One molecule is only written as SMILES in the target.
  start.push(("ammonia", "H3N", false))
  target.push(("N", "H3N", true))
  rng.shuffle(edit target)
  var expected = List<Text>()
  for (text, formula, is_warned_of) in start + target {
    if is_warned_of { expected.push_unique("{text} was read as {formula}") }
  }

  (
    start.map(((text, _, _)) => "2 {text}").join(" + "),
    target.map(((text, _, _)) => "2{text}").join("+"),
    expected,
  )
}

test "each SMILES that looks like a formula is warned of once, in the order written" {
  var rng = random.new(each(0..100))
  (start, target, expected) = lesson_with_warnings(["methane", "WATER"], edit rng)
  expect rebuild(["--effort", "0", start, target]) == 0
  expect Log.lines.map(line => "{line}") == expected.map(warning => "rebuild: {warning}")
}

test "each line of a booklet gets its own warnings, and using a name gets none" {
  var rng = random.new(each(0..100))
  var file = "molecule co: C\n" + water_lesson
  var expected: List<Text> = ["rebuild: line 1: C was read as CH4"]
  for line in 3..=7 {
    if rng.below(2) == 0 {
      (text, formula, is_warned_of) = molecules[rng.below(molecules.size)]
      file.add("molecule unused {line}: {text}\n")
      if is_warned_of {
        expected.push("rebuild: line {line}: {text} was read as {formula}")
      }
    } else {
      (start, target, own) = lesson_with_warnings(["methanol", "Co"], edit rng)
      file.add("lesson Any: {start} -> {target}\n")
      for warning in own { expected.push("rebuild: line {line}: {warning}") }
    }
  }

  expect rebuild_booklet(file, ["--effort", "0"]) == 0
  expect Log.lines.map(line => "{line}") == expected
}

test "sides that are refused get no warning" {
  (target, exit_code) = each(("CO", 1), ("CH4", 2), ("99999 C", 2))
  expect rebuild(["C", target]) == exit_code and Log.lines.size == 1
}

test "a booklet that's refused gets no warning, even for its good lines" {
  (line, exit_code) = each(("lesson B: C -> CO", 1), ("box: 1 C", 1), ("nonsense", 2))
  expect rebuild_booklet("molecule gas: CO\nlesson A: C -> C\n{line}") == exit_code
  expect Log.lines.size == 1
}
