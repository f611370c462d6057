// Makes the new card, beside the old one that it replaces.
import ./card { Card }
import ./kit { Model }
import ./matching { Matching }
import ./old_module { DifferentParts, OldModule, WrongMatching, WrongPartsCheck }
import ./parts
import ./search

pub type Lesson {
  pub readonly card: Card,
  pub readonly old_card: Card,
  pub readonly is_shortest: Bool,  // false if the search stopped before it could tell
}
  // The card never takes more moves than the old one.
  claim @card.moves.size <= @old_card.moves.size

pub fn Lesson.plan(start: Model, target: Model, max_work: Size) -> Lesson {
  claim if succeeds { result.card.start == start and result.card.target == target }
  claim if succeeds {
    result.old_card.start == start and result.old_card.target == target
  }

  // The old card has Python's own matching, for these two models.
  claim if succeeds {
    last OldModule.match_atoms returned atom_of and result.old_card.matching.atom_of == atom_of
  }

  claim before OldModule.match_atoms(from, to) {
    old_module.describes(from, start) and old_module.describes(to, target)
  }

  // A card is only called the shortest if it's from a search that ran to its end.
  claim if succeeds and result.is_shortest {
    found = search.best_matching(start, target, max_work)
    found.is_complete and result.card.matching == found.matching
  }

  // The parts check is as `checked_matching` has it.
  claim before OldModule.check_parts(from, to) {
    old_module.are_symbols(from, start) and old_module.are_symbols(to, target)
  }

  claim if succeeds { parts.are_same(start, target) }
  claim if fails DifferentParts(found) {
    not parts.are_same(start, target) and parts.are_listed(found.mismatches, start, target)
  }

  claim if fails WrongPartsCheck(_) {
    last OldModule.check_parts returned mismatches
      and mismatches != parts.differences(start, target)
  }

  claim if fails WrongMatching(_) {
    parts.are_same(start, target)
      and last OldModule.match_atoms returned atom_of
      and every right: Matching { right.atom_of != atom_of or not right.fits(start, target) }
  }

  old_card = Card(start, target, old_module.checked_matching(start, target))
  found = search.best_matching(start, target, max_work)
  card = Card(start, target, found.matching)

  // A search that stops early may not have caught up with the old module.
  if card.moves.size > old_card.moves.size {
    return Lesson { card: old_card, old_card, is_shortest: false }
  }

  Lesson { card, old_card, is_shortest: found.is_complete }
}
