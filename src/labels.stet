// Numbers the balls of each element, as in C1, C2 and O1.
import ./kit { Element }

pub spec fn label(balls: [Element], ball: Int) -> [u8] {
  element = balls.get(ball) else return []
  element.symbol.bytes + signed_decimal(balls[..ball].count_of(element) + 1)
}

pub fn of_balls(balls: [Element]) -> List<Text> {
  claim result.size == balls.size
  claim every ball, text in result { text == label(balls, ball) }

  var counts = Map<Element, Int>(), labels = List<Text>()
  for at, ball in balls {
    invariant every element: Element {
      (counts.get(element) else 0) == balls[..at].count_of(element)
    }

    invariant labels.size == at and every done, text in labels { text == label(balls, done) }

    counts.increment(ball)
    labels.push("{ball.symbol}{counts[ball]}")
  }

  labels
}

// A pupil can always tell which ball a step means.
pub proof fn no_two_are_alike(balls: [Element], a: Int, b: Int) {
  require 0 <= a < b < balls.size
  claim label(balls, a) != label(balls, b)

  if balls[a] == balls[b] {
    // The later ball's number counts the earlier ball too.
    prove balls[..b] == balls[..a + 1] + balls[a + 1..b]
  } else {
    // One symbol may begin with another, as Cl does with C, but a digit isn't a letter.
    symbol_comes_first(balls[a], balls[..a].count_of(balls[a]) + 1)

    // The same holds from the other side.
    symbol_comes_first(balls[b], balls[..b].count_of(balls[b]) + 1)
  }
}

proof fn symbol_comes_first(element: Element, number: Int) {
  require number > 0

  spec text = element.symbol.bytes + signed_decimal(number)
  claim text.size >= 2 and text[0] == element.symbol[0]
  claim if element.symbol.size == 2 { text[1] == element.symbol[1] } else { text[1] <= '9' }
}
