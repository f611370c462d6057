// Counts balls by their element.
import ./kit { Element, element_count }

pub type Tally { counts: [Size; element_count] }

pub fn Tally.new() -> Tally { Tally { counts: [0; element_count] } }

pub fn Tally.of(balls: [Element]) -> Tally {
  claim every element: Element { result.count(element) == balls.count_of(element) }

  var tally = Tally()
  for ball in balls { tally.counts[Int(ball)] += 1 }

  tally
}

pub fn Tally.count(self, element: Element) -> Size { @counts[Int(element)] }

pub fn Tally.set(edit self, element: Element, count: Size) { @counts[Int(element)] = count }

// Returns an item such as "2 H" for each element that it has.
pub fn Tally.items(self) -> List<Text> {
  Element.all
    .filter(element => @count(element) > 0)
    .map(element => "{@count(element)} {element.symbol}")
}
