// Checks a booklet's file, and prints its pages and its summary.
import io
import ./booklet { Booklet, Entry }
import ./failure { Failure, report }
import ./kit { Holes }
import ./layout
import ./options { Effort }
import ./planning { is_latest_plan, plan_or_refuse }
import ./refusals { is_allowed }
import ./sheet { Sheet }
import ./steps
import ./stock { Stock }
import ./summary { Outcome }

pub fn read_booklet(file: Path) -> Booklet {
  claim if succeeds {
    every entry in result.entries {
      is_allowed(entry.start(result.holes).model, entry.target(result.holes).model, result.box)
    }
  }

  text = io.read_text(file) catch e { fail Failure(:bad_input, "{e}") }
  book = booklet.parse(text) catch e { fail Failure { trouble: :bad_input, messages: e.messages } }
  messages = refusals.of_booklet(book)
  if not messages.is_empty() { fail Failure { trouble: :lessons_refused, messages } }
  book
}

spec fn a_plan_or_write_failed() -> Bool { plan_or_refuse failed _ or io.write_stdout failed _ }

// Each card is printed as it's made, since many large ones wouldn't all fit in memory.
pub fn print_booklet(book: Booklet, effort: Effort) {
  proved require every entry in book.entries {
    is_allowed(entry.start(book.holes).model, entry.target(book.holes).model, book.box)
  }

  // Each page is for the lesson with its number, and has my holes and my effort.
  claim never uses plan_or_refuse except [print_lesson]
  claim never uses layout.booklet_page except [print_lesson]
  claim before print_lesson(number, entry, holes, given) {
    book.entries.get(number - 1) == entry and holes == book.holes and given == effort
  }

  // Every card can be followed to its end with only my box, or with the smallest box.
  claim before Sheet.of(_, to, lesson) {
    every box: Stock {
      if book.box == box or box.covers(book.smallest_box()) {
        box.lasts(lesson.card, steps.in_order(lesson.card, to))
      }
    }
  }

  // The box in the summary is the smallest.
  claim before Stock.listing(listed) { listed == book.smallest_box() }

  // It only breaks off after a wrong or missing answer or a failed write, and then has no summary.
  claim fails == a_plan_or_write_failed()
  claim if fails Failure { trouble, .. } { trouble == :no_card }
  claim before summary.text(_, _) { not a_plan_or_write_failed() }

  report(book.warnings)
  smallest = book.smallest_box()
  var outcomes = List<Outcome>()
  for at, entry in book.entries {
    invariant not a_plan_or_write_failed()

    // My box and the smallest box both fit this lesson.
    prove every box: Stock {
      if book.box == box or box.covers(smallest) {
        box.fits(entry.start(book.holes).model, entry.target(book.holes).model)
      }
    }

    outcomes.push(print_lesson(at + 1, entry, book.holes, effort))
  }

  print_page(summary.text(outcomes, smallest))
}

fn print_lesson(number: Int, entry: Entry, holes: Holes, effort: Effort) -> Outcome {
  // The card is planned from its own two sides and the effort, so no other lesson has a say in it.
  claim before plan_or_refuse(from, to, given) {
    from == entry.start(holes) and to == entry.target(holes) and given == effort
  }

  // The page shows that card, under the lesson's number and title.
  claim before Sheet.of(from, to, planned) { is_latest_plan(from, to, planned) }
  claim before layout.booklet_page(heading, title, shown) {
    heading == number and title == entry.title and last Sheet.of returned made and made == shown
  }

  // The card needs no more holes than my balls have.
  claim before Sheet.of(_, _, planned) { planned.card.start.holes == holes }

  claim fails == a_plan_or_write_failed()

  start = entry.start(holes)
  target = entry.target(holes)
  lesson = plan_or_refuse(start, target, effort) catch e {
    fail Failure { ..e, messages: e.messages.map(each => booklet.about_line(entry.line, each)) }
  }

  // Any box that fits the lesson lasts through its card.
  proof stock.a_box_lasts_just_if_it_fits(lesson.card, target)
  print_page(layout.booklet_page(number, entry.title, Sheet.of(start, target, lesson)))
  Outcome.of(lesson)
}

fn print_page(text: Str) {
  io.write_stdout(text) catch e { fail Failure(:no_card, "the booklet is incomplete: {e}") }
}
