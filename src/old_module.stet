// Calls the old Python module, legacy/kit_cards.py, through the glue in old_module.py.
import tasks
import ./kit { Model }
import ./matching { Matching }
import ./parts { Mismatch }

// A model as the old module takes it: a symbol for each atom, and two atoms for each stick.
pub data OldModel { elements: List<Text>, sticks: List<(Size, Size)> }

// A large lesson takes seconds. There's no time limit, so that a slow machine gets the same card.
pub port OldModule {
  check_parts(start: [Text], target: [Text]) readonly within forever -> List<Mismatch>
  match_atoms(start: OldModel, target: OldModel) readonly within forever -> List<Size>
}

pub type Problem =
  | different_parts(mismatches: List<Mismatch>)
  | wrong_parts_check
  | wrong_matching
  | no_answer

pub spec fn are_symbols(sent: [Text], model: Model) -> Bool {
  sent.size == model.balls.size and every at, ball in model.balls { sent[at] == ball.symbol }
}

// Whether `sent` has each ball's symbol and each stick, so that a double bond is in it twice.
pub spec fn describes(sent: OldModel, model: Model) -> Bool {
  are_symbols(sent.elements, model)
    and sent.sticks.size == model.sticks.size
    and every at, stick in model.sticks { sent.sticks[at] == (stick.low, stick.high) }
}

pub spec fn a_call_broke_off() -> Bool {
  answer_to failed _
    or (any OldModule.check_parts(_, _) returned reply { reply is not :ok(_) })
    or any OldModule.match_atoms(_, _) returned reply { reply is not :ok(_) }
}

// Runs the parts check, and then the old matching. Nothing is proved about the Python, so both
// of its answers are checked here.
pub fn checked_matching(start: Model, target: Model) -> Matching {
  claim if succeeds { result.fits(start, target) }
  claim if succeeds {
    any OldModule.match_atoms(_, _) returned :ok(atom_of) { result.atom_of == atom_of }
  }

  claim OldModule.check_parts.calls.size <= 1 and OldModule.match_atoms.calls.size <= 1
  claim before OldModule.check_parts(from, to) {
    are_symbols(from, start) and are_symbols(to, target)
  }

  claim before OldModule.match_atoms(from, to) { describes(from, start) and describes(to, target) }
  claim before OldModule.match_atoms(_, _) {
    any OldModule.check_parts(_, _) returned :ok(mismatches) { mismatches.is_empty() }
  }

  // Only sides with the same balls get past the parts check, and only others are told they differ.
  claim if succeeds { parts.are_same(start, target) }
  claim if fails Problem.different_parts(found) { parts.differ_by(found, start, target) }

  // Python is only blamed for a call that broke off, or an answer that's wrong.
  claim (fails Problem.no_answer) == a_call_broke_off()
  claim if fails Problem.wrong_parts_check {
    any OldModule.check_parts(_, _) returned :ok(mismatches) {
      mismatches != parts.differences(start, target)
    }
  }

  claim if fails Problem.wrong_matching {
    parts.are_same(start, target)
      and any OldModule.match_atoms(_, _) returned :ok(atom_of) {
        every right: Matching { right.atom_of != atom_of or not right.fits(start, target) }
      }
  }

  old_start = to_old(start)
  old_target = to_old(target)
  :ok(mismatches) = answer_to(() => OldModule.check_parts(old_start.elements, old_target.elements))
    else fail Problem.no_answer
  if mismatches != parts.differences(start, target) { fail Problem.wrong_parts_check }
  if not mismatches.is_empty() { fail Problem.different_parts(mismatches) }

  :ok(answer) =
    answer_to(() => OldModule.match_atoms(old_start, old_target)) else fail Problem.no_answer
  found = Matching.of(answer) else fail Problem.wrong_matching
  if not found.fits(start, target) { fail Problem.wrong_matching }
  found
}

// A call panics if Python's process is lost, and only a task of its own can contain that. Nothing
// else belongs in `call`, or a bug of ours would be blamed on Python.
fn answer_to<T: Copy + Owned>(call: concurrent fn() -> T) -> T {
  tasks.isolated(call) catch tasks.StopReport(_) { fail Problem.no_answer }
}

fn to_old(model: Model) -> OldModel {
  claim describes(result, model)

  OldModel {
    elements: model.balls.map(ball => "{ball.symbol}"),
    sticks: model.sticks.map(stick => (stick.low, stick.high)),
  }
}
