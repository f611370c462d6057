import ./side

fn like(text: Str, hub: Size, matched: [Size] = []) -> List<Size> {
  whole = Frame.of(side.parse(text).model)
  anchors = whole.hub_numbers().map(each => if matched.has(each) { some(each) } else { none })
  interchangeable(whole, anchors, hub)
}

test "copies of a molecule are interchangeable, however they're written" {
  expect like("CCO + OCC + COC", 0) == [0, 5]
  expect like("2 carbon dioxide", 0) == [0, 2, 3, 5]
}

test "so are a molecule's own like parts" {
  expect like("benzene", 0) == [0, 1, 2, 3, 4, 5]
  expect like("isobutane", 0) == [0, 2, 3]
  expect like("CCC(O)CC", 1) == [1, 4]
}

test "a matched hub stays put" {
  expect like("2 carbon dioxide", 0, matched: [1]) == [0, 2]
  expect like("2 carbon dioxide", 0, matched: [1, 4]) == [0, 2]
  expect like("C1CCCCC1", 1, matched: [0]) == [1, 5]
  expect like("benzene", 1, matched: [0]) == [1]
}

test "hubs with the same neighbors can still differ" {
  expect like("C1CC1 + C1CCC1", 0) == [0, 1, 2]
  expect like("FCCCCCl", 1) == [1]
  expect like("[C]=[C] + [C][C]", 0) == [0, 1]
}
