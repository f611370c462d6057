// rebuild [--effort N] START TARGET
//
// Prints a lesson card that shows how to rebuild one set of molecule models into another.
import cli
import io
import system
import ./layout
import ./lesson { Lesson }
import ./old_module { DifferentParts, WrongMatching, WrongPartsCheck }
import ./refusals { describe, explain_smiles }
import ./sheet { Sheet }
import ./side { Side }

const work_per_effort = 1_000_000

// The upper limit only keeps the work within a Size.
type Effort = Int where 0 <= it <= 1_000_000_000

// Prints which sticks to pull and add to rebuild one set of molecule models into another.
data Options {
  start: Text,           // names or SMILES, as in "methane + 2 O=O"
  target: Text,          // the same, as in "carbon dioxide + 2 water"
  effort: Effort = 100,  // how long to search before settling for the best card so far
}

Options is cli.Cli { start as "START", target as "TARGET", effort as "--effort N" }

table Trouble     | exit_code: u8 {
  different_parts | 1
  bad_input       | 2
  no_card         | 3
}

type Failure { trouble: Trouble, message: Text }

fn read_side(name: Str, text: Str) -> Side {
  side.parse(text) catch e {
    fail Failure { trouble: :bad_input, message: "{name}: {e.message()}" }
  }
}

fn run(options: Options) {
  // What's printed is the card for the two sides that were asked for.
  claim before Sheet.of(from, to, planned) {
    from == side.parse(options.start)
      and to == side.parse(options.target)
      and last Lesson.plan returned lesson
      and lesson == planned
  }

  claim if succeeds {
    last Sheet.of returned made and io.printed() == layout.text(made).bytes
  }

  claim io.write_stdout.calls.size <= 1
  claim before io.write_stdout(_) { Lesson.plan returned _ }
  claim never uses Stdout except [io.write_stdout]

  claim before Lesson.plan(_, _, max_work) { max_work == options.effort * work_per_effort }

  // Sides are said to differ just if the parts check found that they do, and by what it found.
  claim before Lesson.plan(from, to, _) {
    from == side.parse(options.start) and to == side.parse(options.target)
  }

  claim (fails Failure { trouble: :different_parts, .. }) == Lesson.plan failed DifferentParts(_)
  claim if fails Failure { trouble: :different_parts, message } {
    any Lesson.plan(_, _, _) failed DifferentParts(parts) {
      message
        == describe(parts) + explain_smiles(side.parse(options.start), side.parse(options.target))
    }
  }

  // A card is only refused if a side can't be read, no lesson can be planned or the write fails.
  claim fails == (side.parse failed _ or Lesson.plan failed _ or io.write_stdout failed _)
  claim before side.parse(text) { text == options.start or text == options.target }

  start = read_side("START", options.start)
  target = read_side("TARGET", options.target)
  lesson = Lesson.plan(start, target, options.effort * work_per_effort) catch e {
    fail match e {
      DifferentParts(parts) => Failure {
        trouble: :different_parts,
        message: describe(parts) + explain_smiles(start, target),
      }
      WrongPartsCheck(_) => Failure {
        trouble: :no_card,
        message: "the old module's parts check is wrong",
      }
      WrongMatching(_) => Failure {
        trouble: :no_card,
        message: "the old module's matching is wrong",
      }
    }
  }

  io.write_stdout(layout.text(Sheet.of(start, target, lesson))) catch e {
    fail Failure { trouble: :no_card, message: "the card is incomplete: {e}" }
  }
}

fn main() -> u8 {
  claim before run(given) {
    last cli.read<Options>(_, _, _, _, _) returned read_options and read_options == given
  }

  claim (result == 0) == run returned _
  claim not cli.read<Options> returned _ or run called
  claim every run(_) failed failure { result == failure.trouble.exit_code }

  options = cli.read<Options>("rebuild") catch e { return cli.report(e) }
  run(options) catch failure {
    return io.report(failure.trouble.exit_code, "rebuild: {system.unquoted_line(failure.message)}")
  }

  0
}
