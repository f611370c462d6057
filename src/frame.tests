import ./side

fn frame_of(text: Str) -> Frame { Frame.of(side.parse(text).model) }

test "only balls with several holes are hubs" {
  frame = frame_of("ClC=O + Cl")
  expect frame.hubs == [
    Hub { ball: 1, element: :carbon, links: [Link { hub: 1, sticks: 2 }], caps: [0, 3] },
    Hub { ball: 2, element: :oxygen, links: [Link { hub: 0, sticks: 2 }] },
  ]
  expect frame.cap_pairs == [(5, 4)]
}

test "hubs are taken in order within each element" {
  expect hubs_in_order(frame_of("COC"), frame_of("OCC")) == [1, 0, 2]
}

test "caps stay on their hub" {
  expect match_caps(frame_of("OF + OCl"), frame_of("OCl + FO"), [1, 0]) == [4, 3, 5, 0, 1, 2]
}

test "a molecule of two caps stays whole, whichever way it's written" {
  expect match_caps(frame_of("[H][H] + Cl"), frame_of("[H]Cl + [H][H]"), []) == [2, 3, 1, 0]
}

test "caps that have to move take the places that are left" {
  expect match_caps(frame_of("[H][H] + ClCl"), frame_of("2 Cl"), []) == [1, 3, 0, 2]
}
