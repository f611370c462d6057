// Advises someone who may have written a formula where SMILES is read. H2O isn't SMILES at all, and
// CO is the SMILES for methanol.
import ./formula
import ./kit { Element, Model }
import ./tally { Tally }
import ./terms { Term }

// Ends the message about a text that isn't usable SMILES.
pub fn hint(text: Str) -> Str {
  if not text.bytes.all(byte => byte.is_letter() or byte.is_digit()) { return "" }
  " A formula such as H2O doesn't give the bonds, so it isn't read."
}

// Ends the message about sides with different balls, since there's then no card to show the
// formulas. It's empty if both sides have only built-in names.
pub fn explanation(start: [Term], target: [Term]) -> Text {
  found = readings(start + target, term => term.source != :built_in_name)
  if found.is_empty() { return "" }
  ". {found.join(", and ")}. An atom in brackets gets no unwritten hydrogens, as in [C]=O."
}

// These go with a lesson that does get its card.
pub fn lesson_warnings(start: [Term], target: [Term]) -> List<Text> {
  readings(start + target, term => term.source == :smiles and needs_warning(term.name, term.model))
}

pub fn molecule_warning(smiles: Str, model: Model) -> Text? {
  if needs_warning(smiles, model) { reading(smiles, model) } else { none }
}

// `model` is what `smiles` was read as. If that has only letters, it has no brackets, so all of its
// hydrogens are unwritten.
fn needs_warning(smiles: Str, model: Model) -> Bool {
  tally = Tally.of(model.balls)
  smiles.bytes.all(byte => byte.is_letter())
    and Element.all.all(element => element == :hydrogen or tally.count(element) <= 1)
    and tally.count(:hydrogen) > 0
}

// Each text is given once, in the order written.
fn readings(written: [Term], is_wanted: fn(Term) -> Bool) -> List<Text> {
  var found = Set<Text>()
  for term in written {
    if is_wanted(term) { found.add(reading(term.name, term.model)) }
  }

  found.keys()
}

fn reading(text: Str, model: Model) -> Text { "{text} was read as {formula.of_balls(model.balls)}" }
