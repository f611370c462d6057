// Warns of SMILES that may have been meant as a formula, as CO is for carbon monoxide.
import ./kit { Element, Model }
import ./side { Term }
import ./tally { Tally }

// `model` is what the SMILES `text` was read as. If that has only letters, it has no brackets, so
// all of its hydrogens are unwritten.
pub fn of_smiles(text: Str, model: Model) -> Text? {
  tally = Tally.of(model.balls)
  is_like_formula = text.bytes.all(byte => byte.is_letter())
    and Element.all.all(element => element == :hydrogen or tally.count(element) <= 1)
  if is_like_formula and model.balls.has(:hydrogen) { side.was_read_as(text, model) } else { none }
}

// Each text gets one warning, in the order written.
pub fn of_lesson(start: [Term], target: [Term]) -> List<Text> {
  var found = Set<Text>()
  for term in start + target {
    if term.source == :smiles and of_smiles(term.name, term.model) is some(warning) {
      found.add(warning)
    }
  }

  found.keys()
}
