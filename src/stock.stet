// Counts balls and sticks: those that a box has, and those that a lesson needs.
import ./card { Card, in_use_after }
import ./kit { Element, Model }
import ./side { Side }
import ./steps { Step, moves_of }
import ./tally { Tally }

pub data Stock { balls: Tally, sticks: Size }

pub fn Stock.new() -> Stock { Stock { balls: Tally(), sticks: 0 } }

pub spec fn Stock.covers(self, need: Stock) -> Bool {
  need.sticks <= @sticks
    and every element: Element { need.balls.count(element) <= @balls.count(element) }
}

// Whether it has the start's balls, and the sticks of either model.
pub spec fn Stock.fits(self, start: Model, target: Model) -> Bool {
  start.sticks.size <= @sticks
    and target.sticks.size <= @sticks
    and every element: Element { start.balls.count_of(element) <= @balls.count(element) }
}

// Whether a pupil who has only these parts gets to the end of the card's steps.
pub spec fn Stock.lasts(self, card: Card, steps: [Step]) -> Bool {
  (every element: Element { card.start.balls.count_of(element) <= @balls.count(element) })
    and every done in 0..=steps.size {
      in_use_after(card.start.sticks, moves_of(steps[..done])) <= @sticks
    }
}

pub proof fn a_box_lasts_just_if_it_fits(card: Card, target: Side) {
  require card.target == target.model
  claim every box: Stock {
    box.lasts(card, steps.in_order(card, target)) == box.fits(card.start, card.target)
  } by {
    a_box_only_lasts_if_it_fits(box, card, steps.in_order(card, target))
  }
}

// So no order of the steps would do with a smaller box.
pub proof fn a_box_only_lasts_if_it_fits(box: Stock, card: Card, steps: [Step]) {
  require is_permutation(moves_of(steps), card.moves)
  claim if box.lasts(card, steps) { box.fits(card.start, card.target) }

  // The start's sticks are all in use before the first move.
  prove in_use_after(card.start.sticks, moves_of(steps[..0])) == card.start.sticks.size

  // So are the target's after the last.
  prove in_use_after(card.start.sticks, moves_of(steps[..steps.size])) == card.target.sticks.size
}

// The two models must have the same balls.
pub fn needed(start: Model, target: Model) -> Stock {
  claim every element: Element { result.balls.count(element) == start.balls.count_of(element) }
  claim every box: Stock { box.covers(result) == box.fits(start, target) }

  Stock { balls: Tally.of(start.balls), sticks: kit.sticks_needed(start, target) }
}

pub fn smallest_box(needs: [Stock]) -> Stock {
  // A box covers every need just if it has all of this one's parts.
  claim every other: Stock {
    other.covers(result) == every need in needs { other.covers(need) }
  }

  var box = Stock()
  for need in needs { box = larger_of_each(box, need) }
  box
}

fn larger_of_each(a: Stock, b: Stock) -> Stock {
  claim every box: Stock { box.covers(result) == (box.covers(a) and box.covers(b)) }

  var larger = Stock()
  for element in Element.all {
    larger.balls.set(element, max(a.balls.count(element), b.balls.count(element)))
  }

  larger.sticks = max(a.sticks, b.sticks)
  larger
}

// Returns a phrase for each part that the box has too few of.
pub fn shortages(need: Stock, box: Stock) -> List<Text> {
  claim result.is_empty() == box.covers(need)

  var found = List<Text>()
  for element in Element.all {
    if need.balls.count(element) > box.balls.count(element) {
      found.push(shortage(element.symbol, need.balls.count(element), box.balls.count(element)))
    }
  }

  if need.sticks > box.sticks { found.push(shortage("sticks", need.sticks, box.sticks)) }
  found
}

fn shortage(part: Str, need: Size, in_box: Size) -> Text {
  "needs {need} {part} and the box has {in_box}"
}

// Returns a list such as "2 H, 1 O, 2 sticks", which can be copied to a `box` line.
pub fn Stock.listing(self) -> Text { (@balls.items() + ["{@sticks} sticks"]).join(", ") }
