// Limits how many sticks a hub can keep, by comparing what's at their far ends.
//
// Gains are counted in half sticks. A stick between two hubs that are both unmatched is seen from
// each of them, so it counts for half at each.
import ./frame { Frame }
import ./kit { Element }

// For each hub of one side that's matched, the target hub of its pair. Both sides use the target's
// numbers, so that a stick to a matched hub looks the same in both.
pub type Anchors = List<Size?>

// `nth` tells apart the sticks of a multiple bond, so that a double bond isn't taken for two single
// ones.
pub data End { kind: Kind, far: Int, nth: Int }
pub type Kind = cap | matched | unmatched

fn End.key(self) -> (Int, Int, Int) { (Int(@kind), @far, @nth) }

// Returns the far ends of a hub's sticks, sorted. A matched hub is named by its anchor, and any
// other ball only by its element.
pub fn of_hub(frame: Frame, anchors: Anchors, hub: Size) -> List<End> {
  var ends = frame.hubs[hub].caps.map(cap => End { kind: :cap, far: Int(frame.balls[cap]), nth: 0 })
  for link in frame.hubs[hub].links {
    for nth in 0..link.sticks {
      ends.push(match anchors[link.hub] {
        some(anchor) => End { kind: :matched, far: anchor, nth }
        none => End { kind: :unmatched, far: Int(frame.hubs[link.hub].element), nth }
      })
    }
  }

  ends.sort_by(end => end.key())
  ends
}

// For each hub, counts the hubs that have its element and its ends while none is matched.
pub fn lookalikes(frame: Frame) -> List<Int> {
  anchors = Anchors.filled(frame.hubs.size, none)
  looks = frame.hub_numbers().map(hub => (frame.hubs[hub].element, of_hub(frame, anchors, hub)))
  var counts = Map<(Element, List<End>), Int>()
  for look in looks { counts.increment(look) }
  looks.map(look => counts[look])
}

// The half sticks that matching two hubs is sure to keep, and those that depend on later choices.
pub data Gain { sure: Int = 0, hoped: Int = 0 }

pub fn Gain.total(self) -> Int { @sure + @hoped }

pub fn gain(ours: [End], theirs: [End]) -> Gain {
  var shared = Gain {}, i = 0, j = 0
  while i < ours.size and j < theirs.size {
    if ours[i].key() < theirs[j].key() {
      i += 1
    } else if theirs[j].key() < ours[i].key() {
      j += 1
    } else {
      if ours[i].kind == :unmatched { shared.hoped += 1 } else { shared.sure += 2 }
      i += 1
      j += 1
    }
  }

  shared
}
