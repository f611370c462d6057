import random
import ./card { Card }
import ./plain
import ./search

fn rest_title(start: Str, target: Str) -> Text? {
  rest = try Rest.of(side.parse(start), side.parse(target))
  "{rest.start.title} -> {rest.target.title}"
}

test "the spares are the last ones, and as many as the side with fewer has" {
  expect rest_title("2 water + ethene + 2 O", "ethanol + 3 [OH2]") == "water + ethene -> ethanol"
  expect rest_title("ethanol + water", "water + ethene + O") == "ethanol -> water + ethene"
}

test "molecules match by their atoms in order and their bonds, however those are written" {
  (start, target) = each(("water", "O([H])[H]"), ("ethanol", "C-C-O"), ("C1CC1O", "C1CC(O)1"))
  expect rest_title(start, target) == " -> "
}

test "molecules don't match if their atoms are in another order, or have other bonds" {
  (start, target) = each(("CCO", "OCC"), ("butane", "isobutane"), ("[C][O]", "[C]=[O]"))
  expect rest_title(start, target) is none
}

test "the rest and the pairs of spares are the plain version's, and the spares add no move" {
  var rng = random.new(each(0..200))
  single = plain.random_single_lesson(edit rng)
  (from, to) = plain.with_spares(single.0, single.1, edit rng)
  (start, target) = (plain.side_of(from), plain.side_of(to))
  rest = Rest.of(start, target) else panic("it has spares")
  expect rest.start == plain.side_of(plain.without_spares(from, to))
  expect rest.target == plain.side_of(plain.without_spares(to, from))

  own = search.best_matching(rest.start.model, rest.target.model, rng.below(100_000)).matching
  whole = rest.with_spares(own)
  for at, partner in plain.spare_partners(from, to) {
    other = target.molecules[partner else continue]
    expect whole.atom_of[start.molecules[at].first..start.molecules[at].end]
      == List.filled_by(other.end - other.first, nth => Size(other.first + nth))
  }

  expect Card(start.model, target.model, whole).moves.map(move => move.stick())
    == Card(rest.start.model, rest.target.model, own).moves.map(move => {
      Stick.between(rest.balls[move.stick().low], rest.balls[move.stick().high])
    })
}
