// Calls the old Python module, legacy/kit_cards.py, through the glue in old_module.py.
import ./kit { Model }
import ./matching { Matching }
import ./parts { Mismatch }

// A model as the old module takes it: a symbol for each atom, and two atoms for each stick.
pub data OldModel { elements: List<Text>, sticks: List<(Size, Size)> }

pub port OldModule {
  check_parts(start: [Text], target: [Text]) readonly -> List<Mismatch>
  match_atoms(start: OldModel, target: OldModel) readonly -> List<Size>
}

pub data DifferentParts { mismatches: List<Mismatch> }
pub data WrongPartsCheck {}
pub data WrongMatching {}

pub spec fn are_symbols(sent: [Text], model: Model) -> Bool {
  sent.size == model.balls.size and every at, ball in model.balls { sent[at] == ball.symbol }
}

// Whether `sent` has each ball's symbol and each stick, so that a double bond is in it twice.
pub spec fn describes(sent: OldModel, model: Model) -> Bool {
  are_symbols(sent.elements, model)
    and sent.sticks.size == model.sticks.size
    and every at, stick in model.sticks { sent.sticks[at] == (stick.low, stick.high) }
}

// Runs the parts check, and then the old matching. Nothing is proved about the Python, so both
// of its answers are checked here.
pub fn checked_matching(start: Model, target: Model) -> Matching {
  claim if succeeds { result.fits(start, target) }
  claim if succeeds {
    any OldModule.match_atoms(_, _) returned atom_of { result.atom_of == atom_of }
  }

  claim OldModule.check_parts.calls.size <= 1 and OldModule.match_atoms.calls.size <= 1
  claim before OldModule.check_parts(from, to) {
    are_symbols(from, start) and are_symbols(to, target)
  }

  claim before OldModule.match_atoms(from, to) { describes(from, start) and describes(to, target) }
  claim before OldModule.match_atoms(_, _) {
    any OldModule.check_parts(_, _) returned mismatches { mismatches.is_empty() }
  }

  // Only sides with the same balls get past the parts check, and only others are told they differ.
  claim if succeeds { parts.are_same(start, target) }
  claim if fails DifferentParts(found) {
    not parts.are_same(start, target) and parts.are_listed(found.mismatches, start, target)
  }

  // Python is only blamed for an answer that's wrong.
  claim if fails WrongPartsCheck(_) {
    any OldModule.check_parts(_, _) returned mismatches {
      mismatches != parts.differences(start, target)
    }
  }

  claim if fails WrongMatching(_) {
    parts.are_same(start, target)
      and any OldModule.match_atoms(_, _) returned atom_of {
        every right: Matching { right.atom_of != atom_of or not right.fits(start, target) }
      }
  }

  old_start = to_old(start)
  old_target = to_old(target)
  mismatches = OldModule.check_parts(old_start.elements, old_target.elements)
  if mismatches != parts.differences(start, target) { fail WrongPartsCheck {} }
  if not mismatches.is_empty() { fail DifferentParts { mismatches } }

  found = Matching.of(OldModule.match_atoms(old_start, old_target)) else fail WrongMatching {}
  if not found.fits(start, target) { fail WrongMatching {} }
  found
}

fn to_old(model: Model) -> OldModel {
  claim describes(result, model)

  OldModel {
    elements: model.balls.map(ball => "{ball.symbol}"),
    sticks: model.sticks.map(stick => (stick.low, stick.high)),
  }
}
