// Words the mistakes that a side can have.
import ./catalog { Known }
import ./formula_advice
import ./kit { Element }
import ./smiles
import ./terms { max_balls }

pub type Problem =
  | missing_molecule
  | zero_count(term: Text)
  | too_many_balls
  | unknown_name(name: Text)
  | bad_smiles(text: Text, problem: smiles.Problem)
  | cannot_build(name: Text, problem: smiles.Problem)

pub fn Problem.message(self) -> Text {
  match self {
    :missing_molecule => "expected molecules with + between them, as in \"methane + 2 O=O\""
    :zero_count(term) => "\"{term}\" has a count that's zero or too large"
    :too_many_balls => "a side may have {max_balls} balls at most, hydrogens included"
    :unknown_name(name) =>
      "no molecule is named \"{name}\". Use SMILES, or one of: {built_in_names()}"
    :bad_smiles(text, problem) =>
      "\"{text}\" is neither a known name nor usable SMILES: {problem.message()}."
        + formula_advice.hint(text)
    :cannot_build(name, problem) => "\"{name}\" can't be built: {problem.message()}."
  }
}

fn built_in_names() -> Text { Known.all.map(known => known.title).join(", ") }

// `text` is no molecule's name, and has `problem` as SMILES.
pub fn Problem.of_unreadable(text: Str, problem: smiles.Problem) -> Problem {
  if is_like_name(text) { :unknown_name(text) } else { :bad_smiles(text, problem) }
}

// Only chooses which advice to give. In SMILES, even if it's aromatic, three or more letters in a
// row of one case are all atoms, so any other such run is taken for a word.
fn is_like_name(text: Str) -> Bool {
  text.bytes.chunks_by(byte => (byte is 'a'..='z', byte is 'A'..='Z')).any(run => {
    run.size >= 3 and run.any(byte => byte.is_letter() and not begins_a_symbol(byte))
  })
}

fn begins_a_symbol(letter: u8) -> Bool {
  Element.all.any(element => element.usual_holes > 0 and element.symbol[0] == letter.upper_ascii())
}
