// What someone is told who may have written a formula in place of SMILES.
import random
import ../main { rebuild, rebuild_booklet, water_lesson }
import ../old_module { OldModule }
import ./pinned

with main

// Each has its formula if it's SMILES. Methane, methanol and water are here both ways.
const molecules: List<(Text, Text?)> = [
  ("methane", none),
  ("Methanol", none),
  ("WATER", none),
  ("carbon  monoxide", none),
  ("C", "CH4"),
  ("CO", "CH4O"),
  ("OC", "CH4O"),
  ("NO", "H3NO"),
  ("O", "H2O"),
  ("Cl", "HCl"),
  ("[C]=O", "CO"),
]

// Each has its formula if it's to be warned of.
const lookalikes: List<(Text, Text?)> = [
  ("C", "CH4"),
  ("CO", "CH4O"),
  ("OC", "CH4O"),
  ("Cl", "HCl"),
  ("CCl", "CH3Cl"),
  ("ClC", "CH3Cl"),
  ("COS", "CH4OS"),
  ("NOBr", "H2BrNO"),
  ("P", "H3P"),
  ("CCO", none),
  ("OCO", none),
  ("ClCCl", none),
  ("C=O", none),
  ("C-O", none),
  ("C(O)", none),
  ("C1NO1", none),
  ("ICl", none),
  ("FOCl", none),
  ("[C]", none),
  ("[CH4]", none),
]

test "someone who types a formula is told why it's refused" {
  expect rebuild([each("H2O", "O2", "CO2", "NaCl"), "water"]) == 2
  expect Log.lines[0].ends_with("A formula such as H2O doesn't give the bonds, so it isn't read.")
}

test "when the parts differ, someone who meant a gas is told how their SMILES was read" {
  expect rebuild(["2 CO + oxygen", "2 carbon dioxide"]) == 1 and Stdout.out == ""
  expect Log.lines == [
    "rebuild: the two sides need the same balls, but H is 8 in the start and 0 in the target. "
      + "CO was read as CH4O. An atom in brackets gets no unwritten hydrogens, as in [C]=O.",
  ]
}

test "the target's SMILES is explained too" {
  expect rebuild(["carbon dioxide", "C + O=O"]) == 1 and Stdout.out == ""
  expect Log.lines[0].contains(". C was read as CH4, and O=O was read as O2. ")
}

test "a lesson with different balls says how my name was read" {
  file = """
    molecule soot: C
    lesson Burning soot: soot + oxygen -> carbon dioxide

    """
  expect rebuild_booklet(file) == 1 and Stdout.out == ""
  expect Log.lines.any(line => line.contains("soot was read as CH4"))
  expect OldModule.match_atoms never called
}

test "the message gives each SMILES molecule's formula once, in the order written, and no name's" {
  var rng = random.new(each(0..200)), sides: List<List<Text>> = [[], []], readings = List<Text>()
  for edit terms in sides {
    for _ in 0..1 + rng.below(4) {
      (name, formula) = molecules[rng.below(molecules.size)]
      terms.push("{1 + rng.below(3)} {name}")
      if formula is some(known) { readings.push_unique("{name} was read as {known}") }
    }
  }

  // The target can't have this much nitrogen, so the parts differ.
  expect rebuild([sides[0].join(" + ") + " + 7 nitrogen", sides[1].join(" + ")]) == 1
  (counts, rest) = Log.lines[0].cut_text(". ")
  expect counts.starts_with("rebuild: the two sides need the same balls, but ")
  expect counts.ends_with(" in the target")
  if readings.is_empty() {
    expect rest is none
  } else {
    expect rest
      == readings.join(", and ") + ". An atom in brackets gets no unwritten hydrogens, as in [C]=O."
  }
}

test "a textbook equation that balances as SMILES gets its card, with warnings" {
  expect rebuild(["2 C + oxygen", "2 CO"]) == 0
  expect Log.lines == ["rebuild: C was read as CH4", "rebuild: CO was read as CH4O"]
  expect Stdout.out == pinned.output("carbon_read_as_methane")
}

// Returns the two sides of a lesson, which have the same molecules, and the warnings that it needs.
fn lesson_of_lookalikes(names: [Text], edit rng: random.Rng) -> (Text, Text, List<Text>) {
  var start = List.filled_by(1 + rng.below(4), _ => lookalikes[rng.below(lookalikes.size)])
  start.push((names[rng.below(names.size)], none))
  var target = copy start

  // One molecule is only written as SMILES in the target.
  start.push(("ammonia", none))
  target.push(("N", "H3N"))
  rng.shuffle(edit target)
  var expected = List<Text>()
  for (text, formula) in start + target {
    if formula is some(known) { expected.push_unique("{text} was read as {known}") }
  }

  (
    start.map(((text, _)) => "2 {text}").join(" + "),
    target.map(((text, _)) => "2{text}").join("+"),
    expected,
  )
}

test "each SMILES that looks like a formula is warned of once, in the order written" {
  var rng = random.new(each(0..100))
  (start, target, expected) = lesson_of_lookalikes(["methane", "WATER"], edit rng)
  expect rebuild(["--effort", "0", start, target]) == 0
  expect Log.lines.map(line => "{line}") == expected.map(warning => "rebuild: {warning}")
}

test "each line of a booklet gets its own warnings, and using a name gets none" {
  var rng = random.new(each(0..100))
  var file = "molecule co: C\n" + water_lesson
  var expected: List<Text> = ["rebuild: line 1: C was read as CH4"]
  for line in 3..=7 {
    if rng.below(2) == 0 {
      (text, formula) = lookalikes[rng.below(lookalikes.size)]
      file.add("molecule unused {line}: {text}\n")
      if formula is some(known) {
        expected.push("rebuild: line {line}: {text} was read as {known}")
      }
    } else {
      (start, target, own) = lesson_of_lookalikes(["methanol", "Co"], edit rng)
      file.add("lesson Any: {start} -> {target}\n")
      for warning in own { expected.push("rebuild: line {line}: {warning}") }
    }
  }

  expect rebuild_booklet(file, ["--effort", "0"]) == 0
  expect Log.lines.map(line => "{line}") == expected
}

test "sides that are refused get no warning" {
  (target, exit_code) = each(("CO", 1), ("CH4", 2), ("99999 C", 2))
  expect rebuild(["C", target]) == exit_code and Log.lines.size == 1
}

test "a booklet that's refused gets no warning, even for its good lines" {
  (line, exit_code) = each(("lesson B: C -> CO", 1), ("box: 1 C", 1), ("nonsense", 2))
  expect rebuild_booklet("molecule gas: CO\nlesson A: C -> C\n{line}") == exit_code
  expect Log.lines.size == 1
}
