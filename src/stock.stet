// Counts balls and sticks: those that a box has, and those that a lesson needs.
import ./kit { Element, Model, element_count }

pub type Stock { balls: [Size; element_count], pub sticks: Size }

pub fn Stock.new() -> Stock { Stock { balls: [0; element_count], sticks: 0 } }

pub fn Stock.balls_of(self, element: Element) -> Size { @balls[Int(element)] }

pub fn Stock.set_balls(edit self, element: Element, count: Size) { @balls[Int(element)] = count }

// The two models must have the same balls. Every pull comes before any add, so the most sticks are
// in use at the start or at the end, whatever the card is.
pub fn needed(start: Model, target: Model) -> Stock {
  var need = Stock()
  for element in Element.all {
    need.set_balls(element, start.balls.count(ball => ball == element))
  }

  need.sticks = max(start.sticks.size, target.sticks.size)
  need
}

pub fn smallest_box(needs: [Stock]) -> Stock {
  var box = Stock()
  for need in needs { box = larger_of_each(box, need) }
  box
}

fn larger_of_each(a: Stock, b: Stock) -> Stock {
  var larger = Stock()
  for element in Element.all {
    larger.set_balls(element, max(a.balls_of(element), b.balls_of(element)))
  }

  larger.sticks = max(a.sticks, b.sticks)
  larger
}

// Returns a phrase for each part that the box has too few of.
pub fn shortages(need: Stock, box: Stock) -> List<Text> {
  var found = List<Text>()
  for element in Element.all {
    if need.balls_of(element) > box.balls_of(element) {
      found.push(shortage(element.symbol, need.balls_of(element), box.balls_of(element)))
    }
  }

  if need.sticks > box.sticks { found.push(shortage("sticks", need.sticks, box.sticks)) }
  found
}

fn shortage(part: Str, need: Size, in_box: Size) -> Text {
  "needs {need} {part} and the box has {in_box}"
}

// Returns a list such as "2 H, 1 O, 2 sticks", which can be copied to a `box` line.
pub fn Stock.listing(self) -> Text {
  balls = Element.all
    .filter(element => @balls_of(element) > 0)
    .map(element => "{@balls_of(element)} {element.symbol}")
  (balls + ["{@sticks} sticks"]).join(", ")
}
