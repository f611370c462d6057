test "counts, names and SMILES can be mixed" {
  parsed = parse(" Carbon  Dioxide+2[H][H] + 1 O ")
  expect parsed.title == "carbon dioxide + 2 [H][H] + O"
  expect parsed.molecules.map(molecule => (molecule.first, molecule.end))
    == [(0, 3), (3, 5), (5, 7), (7, 10)]
  expect parsed.term_starts == [0, 3, 7]
  expect parsed.molecule_of == [0, 0, 0, 1, 1, 2, 2, 3, 3, 3]
  expect parsed.model.sticks[4..]
    == [Stick.between(3, 4), Stick.between(5, 6), Stick.between(7, 8), Stick.between(7, 9)]
}
