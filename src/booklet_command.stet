// Checks a booklet's file, and prints its pages and its summary.
import io
import ./booklet { Booklet }
import ./failure { Failure, report }
import ./layout
import ./options { Effort }
import ./planning { plan_or_refuse }
import ./refusals { is_allowed }
import ./sheet { Sheet }
import ./steps
import ./stock { Stock }
import ./summary { Outcome }

pub fn read_booklet(file: Path) -> Booklet {
  claim if succeeds {
    every entry in result.entries {
      is_allowed(entry.start(result.holes).model, entry.target(result.holes).model, result.box)
    }
  }

  text = io.read_text(file) catch e { fail Failure(:bad_input, "{e}") }
  book = booklet.parse(text) catch e { fail Failure { trouble: :bad_input, messages: e.messages } }
  messages = refusals.of_booklet(book)
  if not messages.is_empty() { fail Failure { trouble: :lessons_refused, messages } }
  book
}

// Each card is printed as it's made, since many large ones wouldn't all fit in memory.
pub fn print_booklet(book: Booklet, effort: Effort) {
  proved require every entry in book.entries {
    is_allowed(entry.start(book.holes).model, entry.target(book.holes).model, book.box)
  }

  // Every card can be followed to its end with only my box, and my balls' holes.
  claim before Sheet.of(_, to, lesson) {
    lesson.card.start.holes == book.holes
      and if book.box is some(box) {
        box.lasts(lesson.card, steps.in_order(lesson.card, to))
      } else {
        true
      }
  }

  // A box lasts through a card just if it fits that card's own lesson.
  claim before Sheet.of(from, to, lesson) {
    every box: Stock {
      box.lasts(lesson.card, steps.in_order(lesson.card, to)) == box.fits(from.model, to.model)
    }
  }

  // The smallest box lasts through every card.
  claim before Sheet.of(_, to, lesson) {
    every box: Stock {
      if box.covers(book.smallest_box()) { box.lasts(lesson.card, steps.in_order(lesson.card, to)) }
    }
  }

  claim before plan_or_refuse(_, _, given) { given == effort }
  claim before Sheet.of(_, _, planned) { last plan_or_refuse returned lesson and lesson == planned }
  claim before layout.booklet_page(_, _, shown) { last Sheet.of returned made and made == shown }

  // A card is planned from its own two sides and the effort, so no other lesson has a say in it.
  claim before Sheet.of(from, to, planned) {
    any plan_or_refuse(start, target, _) returned lesson {
      start == from and target == to and lesson == planned
    }
  }

  // A page has the title and the two sides of the lesson with its number.
  claim before layout.booklet_page(number, title, shown) {
    book.entries.get(number - 1) is some(entry)
      and title == entry.title
      and any Sheet.of(from, to, _) returned made {
        made == shown and from == entry.start(book.holes) and to == entry.target(book.holes)
      }
  }

  // A box fits every lesson just if it has all the parts of the smallest box.
  claim before Stock.listing(listed) {
    listed == book.smallest_box() and every box: Stock {
      box.covers(listed) == every entry in book.entries {
        box.fits(entry.start(book.holes).model, entry.target(book.holes).model)
      }
    }
  }

  // No lesson is found to have different balls once the printing has begun.
  claim if fails Failure { trouble, .. } { trouble == :no_card }

  // It only breaks off after a wrong or missing answer or a failed write, and then has no summary.
  claim fails == (plan_or_refuse failed _ or io.write_stdout failed _)
  claim before summary.text(_, _) { not plan_or_refuse failed _ and not io.write_stdout failed _ }

  report(book.warnings)
  smallest = book.smallest_box()
  var outcomes = List<Outcome>()
  for at, entry in book.entries {
    start = entry.start(book.holes)
    target = entry.target(book.holes)
    lesson = plan_or_refuse(start, target, effort) catch e {
      fail Failure { ..e, messages: e.messages.map(each => booklet.about_line(entry.line, each)) }
    }

    prove smallest.covers(smallest) and smallest.fits(start.model, target.model)
    spec ordered = steps.in_order(lesson.card, target)
    prove every box: Stock {
      box.lasts(lesson.card, ordered) == box.fits(start.model, target.model)
    } by {
      stock.a_box_only_lasts_if_it_fits(box, lesson.card, ordered)
    }

    page = Sheet.of(start, target, lesson)
    print_page(layout.booklet_page(at + 1, entry.title, page))
    outcomes.push(Outcome.of(lesson))
  }

  print_page(summary.text(outcomes, smallest))
}

fn print_page(text: Str) {
  io.write_stdout(text) catch e { fail Failure(:no_card, "the booklet is incomplete: {e}") }
}
