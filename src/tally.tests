test "a tally lists just the elements that it has, in a formula's order" {
  expect Tally.of([:oxygen, :hydrogen, :chlorine, :hydrogen]).items() == ["2 H", "1 Cl", "1 O"]
  expect Tally().items().is_empty()
}
