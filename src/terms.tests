import ./catalog { Known }
import ./formula
import ./plain
import ./side { Side }

test "mistakes are refused" {
  expect side.parse(each("", " ", "water +", "+ water", "2")) fails :missing_molecule
  expect side.parse(each("0 water", "000 water")) fails :zero_count(_)
  expect side.parse("2 watter") fails :unknown_name("watter")
  expect side.parse("-1 water") fails :unknown_name("-1 water")
  expect side.parse("[NH4+]") fails :bad_smiles(_, :unclosed_bracket)
}

test "a name that isn't known is refused as a name, whatever its case" {
  name = Known.all[each(0..Known.all.size)].title + each("x", " gas")
  capitalized = name[..1].upper_ascii() + name[1..]
  for text in [name, capitalized, name.upper_ascii()] {
    expect side.parse(text) fails :unknown_name(_)
  }
}

test "aromatic SMILES is refused as aromatic, whichever atom it starts at" {
  before = each("", "C", "Cl", "Br", "OC(=O)")
  ring = each("c1ccccc1", "c1ccncc1", "n1cccc1", "c1ccsc1", "c1cc[nH]c1")
  after = each("", "O", "Cl")
  expect side.parse(before + ring + after) fails :bad_smiles(_, :aromatic)
}

test "a count of any size is refused, wherever its product or sum would overflow" {
  count = each(
    "1000000000",
    "{1 << 56}",
    "{(1 << 56) + 1}",
    "{Int.max_value()}",
    "6148914691236517206",  // Times three, this wraps around to 2.
    "99999999999999999999",
    "9".repeat(1000),
  )
  expect side.parse(
    each("", "water + ", "{count} water + ") + "{count} water"
  ) fails :too_many_balls
}

test "a side is refused just if its balls, with their hydrogens, are more than 100000" {
  (name, balls) = each(("water", 3), ("sucrose", 45), ("C".repeat(100), 302))
  count = 99_999 / balls
  left = 100_000 - count * balls
  expect side.parse("{count} {name} + {left} [H]").model.balls.size == 100_000
  expect side.parse("{count} {name} + {left + 1} [H]") fails :too_many_balls
}

test "one molecule can have too many balls" {
  expect side.parse("C".repeat(33_333)) fails :too_many_balls
}

fn own_names() -> Names {
  var names = Names()
  for (name, text) in [
    ("Lactic  Acid", "CC(O)C(=O)O"),
    ("Éther", "CCOCC"),
    ("Oxygen", "[O]"),
    ("2-propanol", "CC(O)C"),
    ("co", "[C]=O"),
    ("c#o", "[C]=O"),
    ("2 no", "[N]=O"),
  ] {
    names.add(name, smiles.parse(text))
  }

  names
}

// Gives a side's title and its formula.
fn reading(text: Str) -> Text {
  parsed = Side.of(parse(text, Holes(), own_names()), Holes())
  "{parsed.title}: {formula.of_balls(parsed.model.balls)}"
}

test "my names ignore case and extra spaces, and keep my spelling" {
  expect reading("2 lactic   ACID + éTHER") == "2 Lactic Acid + Éther: C10H22O7"
}

test "my name replaces a built-in one" {
  expect reading("oxygen + water") == "Oxygen + water: H2O2"
}

test "my name may begin with a digit" {
  expect reading(each("2-propanol", "1 2-Propanol")) == "2-propanol: C3H8O"
  expect reading("3 2-propanol") == "3 2-propanol: C9H24O3"
  expect reading("32-propanol") fails Problem.unknown_name("-propanol")
}

test "good SMILES is read as SMILES, even if it's one of my names in another case" {
  expect reading("Co") == "co: CO" and reading("CO") == "CO: CH4O"
  expect reading("2 No") == "2 no: NO" and reading("2 NO") == "2 NO: H6N2O2"
  expect reading("C#O") fails Problem.bad_smiles(_, :too_few_holes(:oxygen, 2, 3))
}

test "a count and a molecule are told from a name that begins with a digit" {
  for text in ["2 butane", "2Butane", "0 water", "1 CO", "2[Fe]", "3 2-propanol", "2 lactic acid"] {
    expect is_count_and_molecule(text, own_names())
  }

  for text in ["butane", "2-butene", "2 butene", "12-propanol", "7"] {
    expect not is_count_and_molecule(text, own_names())
  }
}

test "a built-in molecule that needs more holes isn't called unknown" {
  expect parse("water", plain.all_with_holes(1), Names()) fails :cannot_build(
    "water",
    :too_few_holes(:oxygen, 1, 2),
  )
}
