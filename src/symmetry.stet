// Finds hubs that are interchangeable, such as the oxygens of six waters or the carbons of benzene.
import ./ends { Anchors }
import ./frame { Frame }

// Returns `hub`, and other unmatched hubs that could trade places with it while every matched hub
// stays put. It may miss one, which only costs the search some time.
pub fn interchangeable(frame: Frame, anchors: Anchors, hub: Size) -> List<Size> {
  view = view_from(frame, anchors, hub)
  frame.hub_numbers().filter(other => {
    anchors[other] is none
      and frame.hubs[other].element == frame.hubs[hub].element
      and view_from(frame, anchors, other) == view
  })
}

// One hub of a view. Each bond is its far hub's name in the view, and its sticks.
type Sight { element: Int, caps: List<Int>, bonds: List<(Int, Int)> }

// Describes all that can be reached from a hub without crossing a matched one. Unmatched hubs are
// named by the order that they're reached in, and matched ones by their own positions, below zero.
// So if two views are equal, the hubs at the same places in them can be exchanged.
fn view_from(frame: Frame, anchors: Anchors, first: Size) -> List<Sight> {
  var reached: List<Size> = [first], view = List<Sight>()
  while view.size < reached.size {
    hub = frame.hubs[reached[view.size]]

    // The order shouldn't depend on how the molecule was written, or equal views would be missed.
    links = hub.links.sorted_by(link => {
      far = frame.hubs[link.hub]
      (link.sticks, Int(far.element), far.caps.size, far.links.size)
    })

    var bonds = List<(Int, Int)>()
    for link in links {
      if anchors[link.hub] is not none {
        bonds.push((-1 - link.hub, link.sticks))
      } else {
        name = reached.find(link.hub) else reached.size
        if name == reached.size { reached.push(link.hub) }
        bonds.push((name, link.sticks))
      }
    }

    caps = hub.caps.map(cap => Int(frame.balls[cap]))
    view.push(Sight { element: Int(hub.element), caps: caps.sorted(), bonds: bonds.sorted() })
  }

  view
}
