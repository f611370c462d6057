// Makes the new card, beside the old one that it replaces.
import ./card { Card }
import ./kit { Model }
import ./matching { Matching }
import ./old_module { DifferentParts, OldModule, WrongMatching, WrongPartsCheck }
import ./parts
import ./repeats
import ./search
import ./side { Side }

pub type Lesson {
  pub readonly card: Card,
  pub readonly old_card: Card,
  pub readonly is_shortest: Bool,  // false for copies, and after a search that stopped early
}
  // The card never takes more moves than the old one.
  claim @card.moves.size <= @old_card.moves.size

// Searches the whole lesson. If its counts have a common divisor, this also searches the single
// lesson, and uses copies of that one's card if they take fewer moves.
pub fn Lesson.plan(start: Side, target: Side, max_work: Size) -> Lesson {
  whole = Lesson.search(start.model, target.model, max_work)
  copies = repeats.copy_count(start, target)
  if copies <= 1 { return whole }

  single = Lesson.search(
    repeats.single(start, copies).model,
    repeats.single(target, copies).model,
    max_work,
  )
  moves = copies * single.card.moves.size
  if moves >= whole.card.moves.size { return whole }

  card =
    Card(start.model, target.model, repeats.copied(single.card.matching, start, target, copies))
  if card.moves.size != moves { panic("each copy takes the single lesson's moves") }

  // Copies of a shortest card needn't be the shortest, since a shorter one may mix their balls.
  Lesson { card, old_card: whole.old_card, is_shortest: false }
}

fn Lesson.search(start: Model, target: Model, max_work: Size) -> Lesson {
  claim if succeeds { result.card.start == start and result.card.target == target }
  claim if succeeds {
    result.old_card.start == start and result.old_card.target == target
  }

  // The old card has Python's own matching, for these two models.
  claim if succeeds {
    last OldModule.match_atoms returned atom_of and result.old_card.matching.atom_of == atom_of
  }

  claim before OldModule.match_atoms(from, to) {
    old_module.describes(from, start) and old_module.describes(to, target)
  }

  // A card is only called the shortest if it's from a search that ran to its end.
  claim if succeeds and result.is_shortest {
    found = search.best_matching(start, target, max_work)
    found.is_complete and result.card.matching == found.matching
  }

  // The parts check is as `checked_matching` has it.
  claim before OldModule.check_parts(from, to) {
    old_module.are_symbols(from, start) and old_module.are_symbols(to, target)
  }

  claim if succeeds { parts.are_same(start, target) }
  claim if fails DifferentParts(found) {
    not parts.are_same(start, target) and parts.are_listed(found.mismatches, start, target)
  }

  claim if fails WrongPartsCheck(_) {
    last OldModule.check_parts returned mismatches
      and mismatches != parts.differences(start, target)
  }

  claim if fails WrongMatching(_) {
    parts.are_same(start, target)
      and last OldModule.match_atoms returned atom_of
      and every right: Matching { right.atom_of != atom_of or not right.fits(start, target) }
  }

  old_card = Card(start, target, old_module.checked_matching(start, target))
  found = search.best_matching(start, target, max_work)
  card = Card(start, target, found.matching)

  // A search that stops early may not have caught up with the old module.
  if card.moves.size > old_card.moves.size {
    return Lesson { card: old_card, old_card, is_shortest: false }
  }

  Lesson { card, old_card, is_shortest: found.is_complete }
}
