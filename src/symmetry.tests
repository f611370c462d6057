import random
import ./plain
import ./side

fn like(text: Str, hub: Size, matched: [Size] = []) -> List<Size> {
  whole = Frame.of(side.parse(text).model)
  anchors = whole.hub_numbers().map(each => if matched.has(each) { some(each) } else { none })
  interchangeable(whole, anchors, hub)
}

test "copies of a molecule are interchangeable, however they're written" {
  expect like("CCO + OCC + COC", 0) == [0, 5]
  expect like("2 carbon dioxide", 0) == [0, 2, 3, 5]
}

test "so are a molecule's own like parts" {
  expect like("benzene", 0) == [0, 1, 2, 3, 4, 5]
  expect like("isobutane", 0) == [0, 2, 3]
  expect like("CCC(O)CC", 1) == [1, 4]
}

test "a matched hub stays put" {
  expect like("2 carbon dioxide", 0, matched: [1]) == [0, 2]
  expect like("2 carbon dioxide", 0, matched: [1, 4]) == [0, 2]
  expect like("C1CCCCC1", 1, matched: [0]) == [1, 5]
  expect like("benzene", 1, matched: [0]) == [1]
}

test "hubs with the same neighbors can still differ" {
  expect like("C1CC1 + C1CCC1", 0) == [0, 1, 2]
  expect like("FCCCCCl", 1) == [1]
  expect like("[C]=[C] + [C][C]", 0) == [0, 1]
}

// Whether moving each hub to its place in `moved` leaves the frame as it was.
fn is_symmetry(frame: Frame, moved: [Size]) -> Bool {
  frame.hub_numbers().all(at => {
    (hub, image) = (frame.hubs[at], frame.hubs[moved[at]])
    hub.links.map(link => (moved[link.hub], link.sticks)).sorted()
        == image.links.map(link => (link.hub, link.sticks)).sorted()
      and hub.caps.map(cap => Int(frame.balls[cap])).sorted()
        == image.caps.map(cap => Int(frame.balls[cap])).sorted()
  })
}

test "hubs that are called interchangeable can trade places while the matched ones stay put" {
  (piece, copies) = each(
    ("6 [C]", 1),
    ("3 [C]", 2),
    ("2 [C] + [H] + [F]", 3),
    ("[C] + [N] + [O] + [H]", 3),
    ("2 [C] + [N] + [O] + 2 [H]", 2),
  )
  parts = side.parse(piece).model.balls
  var rng = random.new(6), skipped = 0
  for _ in 0..60 {
    whole = Frame.of(plain.repeated_model(parts, copies, edit rng))
    hubs = whole.hub_numbers()
    anchors = hubs.map(hub => if rng.below(5) == 0 { some(hub) } else { none })
    elements = whole.hubs.map(hub => hub.element)
    symmetries = plain.pairings(elements, elements).filter(moved => {
      hubs.all(hub => anchors[hub] is none or moved[hub] == hub) and is_symmetry(whole, moved)
    })

    for hub in hubs.filter(hub => anchors[hub] is none) {
      found = interchangeable(whole, anchors, hub)
      expect found.has(hub) and found.all(other => symmetries.any(moved => moved[hub] == other))
      skipped += found.size - 1
    }
  }

  expect skipped > 50
}
