// A model as the search sees it.
//
// A ball with one hole, such as hydrogen, is a *cap*, and any other is a *hub*. The caps of one
// element on one hub are interchangeable, and each has only one stick to keep. So only the hubs
// have to be searched, and the best places for the caps follow from theirs.
import ./kit { Element, Holes, Model, Stick }

// A bond to another hub, which is named by its position in the frame.
pub data Link { hub: Size, sticks: Int }

pub data Hub { ball: Size, element: Element, links: List<Link> = [], caps: List<Size> = [] }

pub data Frame {
  balls: List<Element>,
  holes: Holes,
  hubs: List<Hub>,
  // The molecules that are just two caps, such as H2 and HCl, with their elements in order.
  cap_pairs: List<(Size, Size)>,
}

// `holes` needn't be the model's own, but has to have room for its sticks.
pub fn Frame.of(model: Model, holes: Holes = Holes()) -> Frame {
  var hubs = List<Hub>(), hub_of = List<Size?>(), cap_pairs = List<(Size, Size)>()
  for ball, element in model.balls {
    if holes.in_ball(element) == 1 {
      hub_of.push(none)
    } else {
      hub_of.push(hubs.size)
      hubs.push(Hub { ball, element })
    }
  }

  for bond in kit.bonds_of(model.sticks) {
    Stick { low, high } = bond.stick
    match (hub_of[low], hub_of[high]) {
      (some(a), some(b)) => {
        hubs[a].links.push(Link { hub: b, sticks: bond.order })
        hubs[b].links.push(Link { hub: a, sticks: bond.order })
      }
      (some(hub), none) => hubs[hub].caps.push(high)
      (none, some(hub)) => hubs[hub].caps.push(low)
      (none, none) => cap_pairs.push(
        if Int(model.balls[low]) <= Int(model.balls[high]) { (low, high) } else { (high, low) }
      )
    }
  }

  Frame { balls: model.balls, holes, hubs, cap_pairs }
}

// Given a target hub for each start hub, counts the hubs' sticks that can stay in place.
pub fn kept_sticks(start: Frame, target: Frame, partners: [Size]) -> Int {
  var kept = 0
  for at, hub in start.hubs {
    partner = target.hubs[partners[at]]
    for link in hub.links {
      if link.hub > at
          and partner.links.first_where(other => other.hub == partners[link.hub]) is some(other) {
        kept += min(link.sticks, other.sticks)
      }
    }

    // The nth cap of an element stays if the partner has that many.
    for nth, cap in hub.caps {
      element = start.balls[cap]
      earlier = hub.caps[..nth].count(other => start.balls[other] == element)
      if earlier < partner.caps.count(other => target.balls[other] == element) { kept += 1 }
    }
  }

  kept
}

// Given a target hub for each start hub, returns a target atom for each start ball. The caps keep
// as many sticks as they can. The two frames must have the same parts.
pub fn match_caps(start: Frame, target: Frame, partners: [Size]) -> List<Size> {
  var atom_of = List<Size?>.filled(start.balls.size, none)
  for at, hub in start.hubs {
    partner = target.hubs[partners[at]]
    atom_of[hub.ball] = partner.ball
    for (ball, atom) in pair_up(
      hub.caps,
      partner.caps,
      cap => start.balls[cap],
      cap => target.balls[cap],
    ) {
      atom_of[ball] = atom
    }
  }

  for (ours, theirs) in pair_up(
    start.cap_pairs,
    target.cap_pairs,
    ((a, b)) => (start.balls[a], start.balls[b]),
    ((a, b)) => (target.balls[a], target.balls[b]),
  ) {
    atom_of[ours.0] = theirs.0
    atom_of[ours.1] = theirs.1
  }

  // The other caps lose their sticks wherever they go.
  taken = Set.of(atom_of.filter_map(atom => atom))
  var free_balls = List<Size>(), free_atoms = List<Size>()
  for at in 0..atom_of.size {
    if atom_of[at] is none { free_balls.push(at) }
    if not taken.has(at) { free_atoms.push(at) }
  }

  for (ball, atom) in pair_up(
    free_balls,
    free_atoms,
    ball => start.balls[ball],
    atom => target.balls[atom],
  ) {
    atom_of[ball] = atom
  }

  atom_of.map(atom => atom else panic("both sides have the same parts"))
}

// Returns a target hub for each start hub, by taking each element's hubs in order.
pub fn hubs_in_order(start: Frame, target: Frame) -> List<Size> {
  pair_up(
    start.hub_numbers(),
    target.hub_numbers(),
    hub => start.hubs[hub].element,
    hub => target.hubs[hub].element,
  ).map(pair => pair.1)
}

pub fn Frame.hub_numbers(self) -> List<Size> { List.filled_by(@hubs.size, hub => Size(hub)) }

// Pairs each of `ours` in turn with the first of `theirs` that's left and has the same key, if any.
fn pair_up<T: Copy, K: Key + Copy>(
  ours: [T],
  theirs: [T],
  our_key: fn(T) -> K,
  their_key: fn(T) -> K,
) -> List<(T, T)> {
  var waiting = Map<K, List<T>>(), pairs = List<(T, T)>()
  for item in reverse theirs { waiting.get_or_insert(their_key(item), []).push(item) }
  for item in ours {
    if edit waiting.get(our_key(item)) is some(line) and line.pop() is some(other) {
      pairs.push((item, other))
    }
  }

  pairs
}
