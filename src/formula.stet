// Writes a molecule's formula, such as C2H6O.
import ./kit { Element }
import ./tally { Tally }

pub fn of_balls(balls: [Element]) -> Text {
  tally = Tally.of(balls)
  var text = ""
  for element in Element.all {
    count = tally.count(element)
    if count > 0 { text.add(element.symbol) }
    if count > 1 { text.add_int(count) }
  }

  text
}
