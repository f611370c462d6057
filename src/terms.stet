// Reads the terms of a side, such as "methane + 2 O=O", without laying out their balls.
import ./catalog
import ./kit { Element, Holes, Model }
import ./names { Names }
import ./side_problem { Problem }
import ./smiles
import ./spaces

pub const max_balls = 100_000

pub type Source = built_in_name | own_name | smiles

// A molecule as it was written, with its count.
pub data Term { count: Size, name: Text, source: Source, model: Frozen<Model> }
  where count > 0, model.balls.size > 0

pub spec fn ball_count(terms: [Term]) -> Int {
  terms.sum(term => term.count * term.model.balls.size)
}

pub spec fn ball_count_of(terms: [Term], element: Element) -> Int {
  terms.sum(term => term.count * term.model.balls.count_of(element))
}

pub fn parse(text: Str, holes: Holes, names: Names) -> List<Term> {
  claim if succeeds { ball_count(result) <= max_balls }

  plain_text = spaces.made_plain(text)
  var terms = List<Term>()
  for term in plain_text.split('+') { terms.push(parse_term(term.trim(), holes, names)) }
  if has_too_many_balls(terms) { fail Problem.too_many_balls }
  terms
}

fn has_too_many_balls(terms: [Term]) -> Bool {
  claim result == (ball_count(terms) > 100_000)

  var room = max_balls
  for at, term in terms {
    // `room` is what the earlier terms have left of the limit.
    invariant 0 <= room and room == max_balls - ball_count(terms[..at])

    // Dividing can't overflow, however large the count is.
    if term.count > room / term.model.balls.size { return true }
    room -= term.count * term.model.balls.size
  }

  false
}

const digits = ascii_set("0123456789")

// Returns the digits that a term begins with, if any, and the rest.
fn split_count(term: Str) -> (Str, Str) {
  count_end = term.skip(0, digits)
  (term[..count_end], term[count_end..].trim())
}

pub fn is_count_and_molecule(text: Str, names: Names) -> Bool {
  (count, rest) = split_count(text)
  not count.is_empty()
    and (smiles.is_smiles(rest) or names.has(rest) or catalog.find(rest) is not none)
}

fn parse_term(term: Str, holes: Holes, names: Names) -> Term {
  (written_count, name) = split_count(term)

  // The digits may be part of a name, as in 2-propanol.
  if names.has(term) and not smiles.is_smiles(name) { return term_of(1, term, holes, names) }
  if name.is_empty() { fail Problem.missing_molecule }

  count = if written_count.is_empty() {
    1
  } else {
    parse_count(written_count) else fail Problem.too_many_balls
  }

  if count == 0 { fail Problem.zero_count(term) }
  term_of(count, name, holes, names)
}

fn term_of(count: Size, name: Str, holes: Holes, names: Names) -> Term {
  // Names ignore case, but a molecule that's named "co" mustn't capture the SMILES CO.
  if names.find(name) is some(own) and not smiles.is_smiles(name) {
    return Term { count, name: own.title, source: :own_name, model: own.model }
  }

  known = catalog.find(name)
  model = smiles.parse(known?.smiles else name, holes) catch e {
    if known is not none { fail Problem.cannot_build(name, e) }
    fail Problem.of_unreadable(name, e)
  }

  Term {
    count,
    name: known?.title else name,
    source: if known is none { :smiles } else { :built_in_name },
    model: Frozen.of(model),
  }
}

// `text` is all digits, so this is only none for a count that's too large to hold.
fn parse_count(text: Str) -> Size? { Size.of(try text.to_int()) }
