// Prints the card for START and TARGET.
import io
import ./failure { Failure, report }
import ./formula_advice
import ./layout
import ./options { Effort }
import ./planning { is_latest_plan, plan_or_refuse }
import ./sheet { Sheet }
import ./side { Side }

pub fn print_card(start_text: Str, target_text: Str, effort: Effort) {
  // What's printed is the card for the two sides and the effort that were asked for.
  claim before plan_or_refuse(from, to, given) {
    from == side.parse(start_text) and to == side.parse(target_text) and given == effort
  }

  claim before Sheet.of(from, to, planned) { is_latest_plan(from, to, planned) }
  claim if succeeds {
    last Sheet.of returned made and io.printed() == layout.text(made).bytes
  }

  // Nothing else is printed.
  claim io.write_stdout.calls.size <= 1
  claim before io.write_stdout(_) { plan_or_refuse returned _ }
  claim never uses Stdout except [io.write_stdout]

  // A card is only refused if a side can't be read, no lesson can be planned or the write fails.
  claim fails == (side.parse failed _ or plan_or_refuse failed _ or io.write_stdout failed _)
  claim before side.parse(text) { text == start_text or text == target_text }

  // A refusal reaches the user as it was worded, and nothing else says that the sides differ.
  claim every plan_or_refuse(_, _, _) failed failure { fails Failure(same) and same == failure }
  claim (fails Failure { trouble: :different_parts, .. })
    == plan_or_refuse failed Failure { trouble: :different_parts, .. }

  start = read_side("START", start_text)
  target = read_side("TARGET", target_text)
  lesson = plan_or_refuse(start, target, effort)

  // This waits for the parts check, since sides that are refused get no warnings.
  report(formula_advice.lesson_warnings(start.terms, target.terms))
  io.write_stdout(layout.text(Sheet.of(start, target, lesson))) catch e {
    fail Failure(:no_card, "the card is incomplete: {e}")
  }
}

fn read_side(name: Str, text: Str) -> Side {
  side.parse(text) catch e { fail Failure(:bad_input, "{name}: {e.message()}") }
}
