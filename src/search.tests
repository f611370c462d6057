import random
import ./card { Card }
import ./plain
import ./side

fn moves(start: Model, target: Model) -> Int {
  found = best_matching(start, target, 10_000_000)
  expect found.is_complete

  // Either stage may be the one that finishes, so each has to be right by itself.
  holes = holes_to_search(start, target)
  var first = Search.new(Frame.of(start, holes), Frame.of(target, holes), 10_000_000)
  var second = first
  first.aim_for_the_limit()
  second.explore(0, goal: 0)
  for stage in [first, second] {
    matching = Matching.of(frame.match_caps(stage.start, stage.target, stage.best))
      else panic("a stage uses each atom once")
    expect not stage.ran_out
    expect Card(start, target, matching).moves.size
      == Card(start, target, found.matching).moves.size
  }

  Card(start, target, found.matching).moves.size
}

fn moves_for(start: Str, target: Str) -> Int {
  moves(side.parse(start).model, side.parse(target).model)
}

test "rebuilds that can be counted by hand" {
  expect moves_for("CCCCO", "OCCCC") == 0
  expect moves_for("2 hydrogen + oxygen", "2 water") == 8
  expect moves_for("ethanol", "dimethyl ether") == 4
  expect moves_for("butane", "isobutane") == 4
  expect moves_for("acetic acid + ethanol", "ethyl acetate + water") == 4
  expect moves_for("methane + 2 oxygen", "carbon dioxide + 2 water") == 16
}

test "no matching of a random model takes fewer moves" {
  parts = side.parse(
    each(
      "C1=CC=C1",
      "O=C=O + OO",
      "NC(=O)N + [S]",
      "7 [C]",
      "4 [C] + 3 [O]",
      "2 Cl + CCl",
      "[S] + [P] + 2 FF + O",
    )
  ).model.balls
  var rng = random.new(1)
  for _ in 0..150 {
    start = plain.random_model(parts, edit rng)
    target = plain.random_model(parts, edit rng)
    expect moves(start, target) == plain.fewest_moves(start, target)
  }
}

test "no matching takes fewer moves, whatever holes the balls have" {
  parts = plain.model_with_holes(
    each("2 [Al] + 5 [H]", "3 [Fe] + 4 [O]", "2 [C] + 3 [Cl] + 3 [H]", "2 [Zn] + 2 [Cu] + 3 [Si]"),
    1,
  ).balls
  var rng = random.new(8)
  for _ in 0..150 {
    var holes = Holes()
    for element in parts { holes.set(element, 1 + rng.below(6)) }
    start = plain.random_model(parts, edit rng, holes)
    target = plain.random_model(parts, edit rng, holes)
    expect moves(start, target) == plain.fewest_moves(start, target)
  }
}

test "models that the usual kit can build get the same matching in any kit" {
  parts = side.parse("3 [C] + 3 [O] + 2 [S] + 2 [Cl] + 5 [H]").model.balls
  var rng = random.new(9)
  for _ in 0..200 {
    var own = Holes(), fewer = Holes()
    for element in parts {
      own.set(element, 1 + rng.below(6))
      fewer.set(element, min(own.in_ball(element), element.usual_holes))
    }

    start = plain.random_model(parts, edit rng, fewer)
    target = plain.random_model(parts, edit rng, fewer)
    max_work = rng.below(3000)
    found = [own, Holes()].map(
      holes => best_matching(
        Model.of(start.balls, start.sticks, holes),
        Model.of(target.balls, target.sticks, holes),
        max_work,
      )
    )
    expect found[0] == found[1]
  }
}

test "skipping interchangeable hubs never skips the best matching" {
  (piece, copies) = each(
    ("4 [C]", 2),
    ("2 [C]", 4),
    ("2 [C] + [O]", 3),
    ("[C][O] + [N][H]", 3),
    ("2 [C] + 2 [O] + [H]", 2),
  )
  parts = side.parse(piece).model.balls
  var rng = random.new(2)
  for _ in 0..40 {
    regular = plain.repeated_model(parts, copies, edit rng)
    other = if rng.below(2) == 0 {
      plain.repeated_model(parts, copies, edit rng)
    } else {
      plain.random_model(regular.balls, edit rng)
    }

    fewest = plain.fewest_moves(regular, other)
    expect moves(regular, other) == fewest and moves(other, regular) == fewest
  }
}

test "rings and chains, whose hubs all look alike from close up" {
  shapes = [
    "[C]1[C][C][C][C][C][C][C]1",
    "2 [C]1[C][C][C]1",
    "[C]1[C][C]1 + [C]1[C][C][C][C]1",
    "[C]1=[C][C]=[C][C]=[C][C]=[C]1",
    "[C]12[C]3[C]4[C]1[C]5[C]2[C]3[C]45",
    "2 [C]12[C]3[C]1[C]23",
    "2 [C][C]([C])[C]",
    "[C][C]([C])([C])[C]([C])([C])[C]",
    "[C][C][C][C][C][C][C][C]",
  ]
  start = side.parse(shapes[each(0..shapes.size)]).model
  target = side.parse(shapes[each(0..shapes.size)]).model
  expect moves(start, target) == plain.fewest_moves(start, target)
}

// What follows the COOH of butyric, lauric, myristic, palmitic, stearic, oleic, linoleic and
// linolenic acid.
const tails: List<Text> = [
  "CCC",
  "CCCCCCCCCCC",
  "CCCCCCCCCCCCC",
  "CCCCCCCCCCCCCCC",
  "CCCCCCCCCCCCCCCCC",
  "CCCCCCCC=CCCCCCCCC",
  "CCCCCCCC=CCC=CCCCCC",
  "CCCCCCCC=CCC=CCC=CCC",
]

// These are too large for trying every matching, but each tail takes two pulls and two adds.
test "any common fat is split or made in 12 moves at the usual effort, however it's written" {
  var rng = random.new(each(0..30))
  esters = List.filled_by(3, _ => "OC(=O){tails[rng.below(tails.size)]}")
  cap = if rng.below(2) == 0 { "[H]" } else { "[Na]" }
  whole = side.parse("C({esters[0]})C({esters[1]})C{esters[2]} + 3 {cap}O").model
  split = side.parse("OCC(O)CO + {esters.map(ester => "{cap}{ester}").join(" + ")}").model
  (from, to) = if rng.below(2) == 0 { (whole, split) } else { (split, whole) }
  (start, target) = (plain.shuffled(from, edit rng), plain.shuffled(to, edit rng))
  found = best_matching(start, target, 100_000_000)
  expect found.is_complete and Card(start, target, found.matching).moves.size == 12
}

fn hub_pairings(search: Search) -> List<List<Size>> {
  plain.pairings(
    search.start.hubs.map(hub => hub.element),
    search.target.hubs.map(hub => hub.element),
  )
}

// A wrong proposal seldom shows in a small search's answer, since an earlier one has often found
// the best matching already. So this stops a search partway, with any pairs ruled out.
test "a proposal is the best that's allowed, and no allowed matching beats its limit" {
  parts =
    side.parse(each("5 [C]", "4 [C] + 2 [O] + 6 [H]", "3 [N] + 2 [S] + 4 [F] + 3 [H]")).model.balls
  var rng = random.new(5), proposed = 0, given_up = 0
  for _ in 0..200 {
    start = Frame.of(plain.random_model(parts, edit rng))
    target = Frame.of(plain.random_model(parts, edit rng))
    var search = Search.new(start, target, 0)
    var allowed = hub_pairings(search), banked = 0
    path = copy allowed[rng.below(allowed.size)]
    for hub in 0..rng.below(3) {
      banked += gain_of(search, hub, path[hub]).sure
      search.start_anchors[hub] = path[hub]
      search.target_anchors[path[hub]] = path[hub]
      allowed.retain(partners => partners[hub] == path[hub])
    }

    free = start.hub_numbers().filter(hub => search.start_anchors[hub] is none)
    for _ in 0..rng.below(20) {
      hub = free[rng.below(free.size)]
      other = rng.below(target.hubs.size)
      search.ruled_out[hub].push(other)
      allowed.retain(partners => partners[hub] != other)
    }

    pairs = search.propose() else {
      expect allowed.is_empty()
      given_up += 1
      continue
    }

    proposed += 1
    total = pairs.sum(pair => pair.gain.total())
    expect pairs.map(pair => pair.ours).sorted() == free
    expect allowed.any(partners => pairs.all(pair => partners[pair.ours] == pair.theirs))
    expect allowed
        .map(partners => free.sum(hub => gain_of(search, hub, partners[hub]).total()))
        .max()
      == total
    expect allowed.all(
      partners => frame.kept_sticks(start, target, partners) <= (banked + total) / 2
    )
  }

  expect proposed > 50 and given_up > 5
}

fn gain_of(search: Search, ours: Size, theirs: Size) -> Gain {
  ends.gain(
    ends.of_hub(search.start, search.start_anchors, ours),
    ends.of_hub(search.target, search.target_anchors, theirs),
  )
}

// The table of costs has four bytes for every two hubs of one element, so "100000 [C]" would need
// 40 GB. This is the smallest table that's too large.
test "the search stops before it makes a table that's too large, whatever work it's allowed" {
  model = side.parse("10001 [C]").model
  expect not best_matching(model, model, 1_000_000_000_000_000).is_complete
}

test "the limit on a table covers a kit's own balls, if they have two holes or more" {
  iron = plain.model_with_holes("10001 [Fe]", 1)
  expect best_matching(iron, iron, 1_000_000_000_000_000).is_complete
  model = plain.model_with_holes(each("10001 [Fe]", "3334 [H][H][H]"), 2)
  expect not best_matching(model, model, 1_000_000_000_000_000).is_complete
}

test "the largest table that's allowed can be paid for" {
  largest = Frame.of(side.parse("10000 [C] + 10000 [O] + 20000 [H]").model)
  var search = Search.new(largest, largest, 1_000_000_000_000_000)
  expect search.pay_for_proposal()
}
