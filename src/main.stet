// rebuild [--effort N] START TARGET
// rebuild [--effort N] --booklet FILE
//
// Prints a lesson card that shows how to rebuild one set of molecule models into another, or a
// booklet of such cards.
import cli
import io
import ./booklet_command { print_booklet, read_booklet }
import ./card_command { print_card }
import ./failure { Failure, report }
import ./lesson { Lesson }
import ./options { Options }
import ./planning { plan_or_refuse }

fn bad_usage(message: Str) -> Failure { Failure(:bad_input, "{message} (see --help)") }

fn run(options: Options) {
  // Two sides and no booklet get their card, and only fail as that does.
  spec wants_card =
    options.booklet is none and options.start is not none and options.target is not none
  claim wants_card == print_card called
  claim before print_card(start, target, effort) {
    options.start is some(from)
      and from == start
      and options.target is some(to)
      and to == target
      and effort == options.effort
  }

  claim if wants_card {
    succeeds == print_card returned _ and io.write_stdout.calls.size <= 1
  }

  claim every print_card(_, _, _) failed failure { fails Failure(same) and same == failure }
  claim never uses Stdout except [io.write_stdout]

  // Nothing of a booklet is searched or printed until the whole file has been read and checked.
  claim never uses Lesson.plan except [plan_or_refuse]
  claim before plan_or_refuse(_, _, _) { wants_card or read_booklet returned _ }
  claim before io.write_stdout(_) { wants_card or read_booklet returned _ }
  claim before print_booklet(book, effort) {
    effort == options.effort and last read_booklet returned checked and checked == book
  }

  match (options.booklet, options.start, options.target) {
    (some(file), none, none) => print_booklet(read_booklet(file.path()), options.effort)
    (some(_), _, _) => fail bad_usage("--booklet goes in place of START and TARGET")
    (none, some(start), some(target)) => print_card(start, target, options.effort)
    (none, _, _) => fail bad_usage("too few arguments for START TARGET: expected 2")
  }
}

fn main() -> u8 {
  claim before run(given) {
    last cli.read<Options>(_, _, _, _, _) returned read_options and read_options == given
  }

  claim (result == 0) == run returned _
  claim not cli.read<Options> returned _ or run called
  claim every run(_) failed failure { result == failure.trouble.exit_code }

  options = cli.read<Options>("rebuild") catch e {
    if e.reason is not :too_many { return cli.report(e) }

    // The library's own message would say that fewer than two will do.
    return cli.report(cli.invalid("rebuild", "too many arguments for START TARGET: expected 2"))
  }

  run(options) catch failure {
    report(failure.messages)
    return failure.trouble.exit_code
  }

  0
}
