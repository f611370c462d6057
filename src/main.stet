// rebuild [--effort N] START TARGET
// rebuild [--effort N] --booklet FILE
//
// Prints a lesson card that shows how to rebuild one set of molecule models into another, or a
// booklet of such cards.
import cli
import io
import system
import ./booklet { Booklet }
import ./formula_advice
import ./layout
import ./lesson { Lesson }
import ./old_module { Problem, checked_matching }
import ./parts
import ./refusals { describe, is_allowed }
import ./sheet { Sheet }
import ./side { Side }
import ./steps
import ./stock { Stock }
import ./summary { Outcome }

const work_per_effort = 1_000_000

// The upper limit only keeps the work within a Size.
type Effort = Int where 0 <= it <= 1_000_000_000

// Prints which sticks to pull and add to rebuild one set of molecule models into another.
data Options {
  start: Text?,          // names or SMILES, as in "methane + 2 O=O"
  target: Text?,         // the same, as in "carbon dioxide + 2 water"
  booklet: cli.File?,    // print a card for each lesson in this file, in place of START and TARGET
  effort: Effort = 100,  // how long to search before settling for the best card so far
}

Options is cli.Cli {
  start as "START", target as "TARGET", booklet as "--booklet FILE", effort as "--effort N"
}

table Trouble     | exit_code: u8 {
  different_parts | 1
  lessons_refused | 1
  bad_input       | 2
  no_card         | 3
}

type Failure { trouble: Trouble, messages: List<Text> }

fn Failure.new(trouble: Trouble, message: Str) -> Failure {
  Failure { trouble, messages: [message] }
}

fn report(messages: [Text]) {
  for message in messages { Log.line("rebuild: {system.unquoted_line(message)}") }
}

fn read_side(name: Str, text: Str) -> Side {
  side.parse(text) catch e { fail Failure(:bad_input, "{name}: {e.message()}") }
}

// Turns each problem that `Lesson.plan` may have into the failure that a user sees.
fn plan_or_refuse(start: Side, target: Side, effort: Effort) -> Lesson {
  proved require start.model.holes == target.model.holes
  claim if succeeds {
    any Lesson.plan(from, to, work) returned found {
      from == start and to == target and work == effort * work_per_effort and result == found
    }
  }

  // Sides are said to differ just if the parts check found that they do, and by what it found.
  claim fails == checked_matching failed _
  claim (fails Failure { trouble: :different_parts, .. })
    == checked_matching failed Problem.different_parts(_)
  claim if fails Failure { trouble: :different_parts, messages } {
    any checked_matching(_, _) failed Problem.different_parts(found) {
      parts.differ_by(found, start.model, target.model)
        and messages.size == 1
        and messages[0] == describe(found) + formula_advice.explanation(start.terms, target.terms)
    }
  }

  Lesson.plan(start, target, effort * work_per_effort) catch e {
    fail match e {
      :different_parts(found) =>
        Failure(:different_parts, refusals.different_parts(found, start, target))
      :wrong_parts_check => Failure(:no_card, "the old module's parts check is wrong")
      :wrong_matching => Failure(:no_card, "the old module's matching is wrong")
      :no_answer => Failure(:no_card, "the old module gave no answer")
    }
  }
}

fn print_card(start_text: Str, target_text: Str, effort: Effort) {
  // What's printed is the card for the two sides that were asked for.
  claim before Sheet.of(from, to, planned) {
    from == side.parse(start_text)
      and to == side.parse(target_text)
      and last plan_or_refuse returned lesson
      and lesson == planned
  }

  claim if succeeds {
    last Sheet.of returned made and io.printed() == layout.text(made).bytes
  }

  claim io.write_stdout.calls.size <= 1
  claim before io.write_stdout(_) { plan_or_refuse returned _ }
  claim never uses Stdout except [io.write_stdout]

  claim before plan_or_refuse(_, _, given) { given == effort }

  claim before plan_or_refuse(from, to, _) {
    from == side.parse(start_text) and to == side.parse(target_text)
  }

  // A card is only refused if a side can't be read, no lesson can be planned or the write fails.
  claim fails == (side.parse failed _ or plan_or_refuse failed _ or io.write_stdout failed _)
  claim every plan_or_refuse(_, _, _) failed failure { fails Failure(same) and same == failure }
  claim (fails Failure { trouble: :different_parts, .. })
    == plan_or_refuse failed Failure { trouble: :different_parts, .. }
  claim before side.parse(text) { text == start_text or text == target_text }

  start = read_side("START", start_text)
  target = read_side("TARGET", target_text)
  lesson = plan_or_refuse(start, target, effort)

  // This waits for the parts check, since sides that are refused get no warnings.
  report(formula_advice.lesson_warnings(start.terms, target.terms))
  io.write_stdout(layout.text(Sheet.of(start, target, lesson))) catch e {
    fail Failure(:no_card, "the card is incomplete: {e}")
  }
}

fn read_booklet(file: Path) -> Booklet {
  claim if succeeds {
    every entry in result.entries {
      is_allowed(entry.start(result.holes).model, entry.target(result.holes).model, result.box)
    }
  }

  text = io.read_text(file) catch e { fail Failure(:bad_input, "{e}") }
  book = booklet.parse(text) catch e { fail Failure { trouble: :bad_input, messages: e.messages } }
  messages = refusals.of_booklet(book)
  if not messages.is_empty() { fail Failure { trouble: :lessons_refused, messages } }
  book
}

// Each card is printed as it's made, since many large ones wouldn't all fit in memory.
fn print_booklet(book: Booklet, effort: Effort) {
  proved require every entry in book.entries {
    is_allowed(entry.start(book.holes).model, entry.target(book.holes).model, book.box)
  }

  // Every card can be followed to its end with only my box, and my balls' holes.
  claim before Sheet.of(_, to, lesson) {
    lesson.card.start.holes == book.holes
      and if book.box is some(box) {
        box.lasts(lesson.card, steps.in_order(lesson.card, to))
      } else {
        true
      }
  }

  // A box lasts through a card just if it fits that card's own lesson.
  claim before Sheet.of(from, to, lesson) {
    every box: Stock {
      box.lasts(lesson.card, steps.in_order(lesson.card, to)) == box.fits(from.model, to.model)
    }
  }

  // The smallest box lasts through every card.
  claim before Sheet.of(_, to, lesson) {
    every box: Stock {
      if box.covers(book.smallest_box()) { box.lasts(lesson.card, steps.in_order(lesson.card, to)) }
    }
  }

  claim before plan_or_refuse(_, _, given) { given == effort }
  claim before Sheet.of(_, _, planned) { last plan_or_refuse returned lesson and lesson == planned }
  claim before layout.booklet_page(_, _, shown) { last Sheet.of returned made and made == shown }

  // A card is planned from its own two sides and the effort, so no other lesson has a say in it.
  claim before Sheet.of(from, to, planned) {
    any plan_or_refuse(start, target, _) returned lesson {
      start == from and target == to and lesson == planned
    }
  }

  // A page has the title and the two sides of the lesson with its number.
  claim before layout.booklet_page(number, title, shown) {
    book.entries.get(number - 1) is some(entry)
      and title == entry.title
      and any Sheet.of(from, to, _) returned made {
        made == shown and from == entry.start(book.holes) and to == entry.target(book.holes)
      }
  }

  // A box fits every lesson just if it has all the parts of the smallest box.
  claim before Stock.listing(listed) {
    listed == book.smallest_box() and every box: Stock {
      box.covers(listed) == every entry in book.entries {
        box.fits(entry.start(book.holes).model, entry.target(book.holes).model)
      }
    }
  }

  // No lesson is found to have different balls once the printing has begun.
  claim if fails Failure { trouble, .. } { trouble == :no_card }

  // It only breaks off after a wrong or missing answer or a failed write, and then has no summary.
  claim fails == (plan_or_refuse failed _ or io.write_stdout failed _)
  claim before summary.text(_, _) { not plan_or_refuse failed _ and not io.write_stdout failed _ }

  report(book.warnings)
  smallest = book.smallest_box()
  var outcomes = List<Outcome>()
  for at, entry in book.entries {
    start = entry.start(book.holes)
    target = entry.target(book.holes)
    lesson = plan_or_refuse(start, target, effort) catch e {
      fail Failure { ..e, messages: e.messages.map(each => booklet.about_line(entry.line, each)) }
    }

    prove smallest.covers(smallest) and smallest.fits(start.model, target.model)
    spec ordered = steps.in_order(lesson.card, target)
    prove every box: Stock {
      box.lasts(lesson.card, ordered) == box.fits(start.model, target.model)
    } by {
      stock.a_box_only_lasts_if_it_fits(box, lesson.card, ordered)
    }

    page = Sheet.of(start, target, lesson)
    print_page(layout.booklet_page(at + 1, entry.title, page))
    outcomes.push(Outcome.of(lesson))
  }

  print_page(summary.text(outcomes, smallest))
}

fn print_page(text: Str) {
  io.write_stdout(text) catch e { fail Failure(:no_card, "the booklet is incomplete: {e}") }
}

fn bad_usage(message: Str) -> Failure { Failure(:bad_input, "{message} (see --help)") }

fn run(options: Options) {
  // Two sides and no booklet get their card, and only fail as that does.
  spec wants_card =
    options.booklet is none and options.start is not none and options.target is not none
  claim wants_card == print_card called
  claim before print_card(start, target, effort) {
    options.start is some(from)
      and from == start
      and options.target is some(to)
      and to == target
      and effort == options.effort
  }

  claim if wants_card {
    succeeds == print_card returned _ and io.write_stdout.calls.size <= 1
  }

  claim every print_card(_, _, _) failed failure { fails Failure(same) and same == failure }
  claim never uses Stdout except [io.write_stdout]

  // Nothing of a booklet is searched or printed until the whole file has been read and checked.
  claim never uses Lesson.plan except [plan_or_refuse]
  claim before plan_or_refuse(_, _, _) { wants_card or read_booklet returned _ }
  claim before io.write_stdout(_) { wants_card or read_booklet returned _ }
  claim before print_booklet(book, effort) {
    effort == options.effort and last read_booklet returned checked and checked == book
  }

  match (options.booklet, options.start, options.target) {
    (some(file), none, none) => print_booklet(read_booklet(file.path()), options.effort)
    (some(_), _, _) => fail bad_usage("--booklet goes in place of START and TARGET")
    (none, some(start), some(target)) => print_card(start, target, options.effort)
    (none, _, _) => fail bad_usage("too few arguments for START TARGET: expected 2")
  }
}

fn main() -> u8 {
  claim before run(given) {
    last cli.read<Options>(_, _, _, _, _) returned read_options and read_options == given
  }

  claim (result == 0) == run returned _
  claim not cli.read<Options> returned _ or run called
  claim every run(_) failed failure { result == failure.trouble.exit_code }

  options = cli.read<Options>("rebuild") catch e {
    if e.reason is not :too_many { return cli.report(e) }

    // The library's own message would say that fewer than two will do.
    return cli.report(cli.invalid("rebuild", "too many arguments for START TARGET: expected 2"))
  }

  run(options) catch failure {
    report(failure.messages)
    return failure.trouble.exit_code
  }

  0
}
