// Says why a lesson that was read can't have a card.
import ./booklet { Booklet }
import ./formula_advice
import ./kit { Model }
import ./parts { Mismatch }
import ./side { Side }
import ./stock { Stock }

spec fn states(part: Mismatch) -> [u8] {
  part.element.bytes
    + " is "
    + signed_decimal(part.in_start)
    + " in the start and "
    + signed_decimal(part.in_target)
    + " in the target"
}

pub fn describe(mismatches: [Mismatch]) -> Text {
  claim result.ends_with(mismatches.map(part => states(part)).join(", and "))

  counts = mismatches.map(part => {
    "{part.element} is {part.in_start} in the start and {part.in_target} in the target"
  })

  "the two sides need the same balls, but {counts.join(", and ")}"
}

pub fn different_parts(mismatches: [Mismatch], start: Side, target: Side) -> Text {
  describe(mismatches) + formula_advice.explanation(start.terms, target.terms)
}

pub spec fn is_allowed(start: Model, target: Model, box: Stock?) -> Bool {
  parts.are_same(start, target) and if box is some(mine) { mine.fits(start, target) } else { true }
}

// Returns a message for each lesson whose sides have different balls, or that doesn't fit the box.
pub fn of_booklet(book: Booklet) -> List<Text> {
  claim result.is_empty() == every entry in book.entries {
    is_allowed(entry.start(book.holes).model, entry.target(book.holes).model, book.box)
  }

  var messages = List<Text>()
  for entry in book.entries {
    if of_lesson(entry.start(book.holes), entry.target(book.holes), book.box) is some(message) {
      messages.push(booklet.about_line(entry.line, message))
    }
  }

  messages
}

fn of_lesson(start: Side, target: Side, box: Stock?) -> Text? {
  claim (result is none) == is_allowed(start.model, target.model, box)

  mismatches = parts.differences(start.model, target.model)
  if not mismatches.is_empty() { return different_parts(mismatches, start, target) }

  shortages = stock.shortages(stock.needed(start.model, target.model), try box)
  if shortages.is_empty() { none } else { shortages.join(", and ") }
}
