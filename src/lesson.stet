// Makes the new card, beside the old one that it replaces.
import ./card { Card }
import ./kit { Model }
import ./old_module { OldModule }
import ./search

pub type Lesson {
  pub readonly card: Card,
  pub readonly old_card: Card,
  pub readonly is_shortest: Bool,  // false if the search stopped before it could tell
}
  // The card never takes more moves than the old one.
  claim @card.moves.size <= @old_card.moves.size

pub fn Lesson.plan(start: Model, target: Model, max_work: Size) -> Lesson {
  claim if succeeds { result.card.start == start and result.card.target == target }
  claim if succeeds {
    result.old_card.start == start and result.old_card.target == target
  }

  // The old card has Python's own matching, for these two models.
  claim if succeeds {
    last OldModule.match_atoms returned atom_of and result.old_card.matching.atom_of == atom_of
  }

  claim before OldModule.match_atoms(from, to) {
    old_module.describes(from, start) and old_module.describes(to, target)
  }

  old_card = Card(start, target, old_module.checked_matching(start, target))
  found = search.best_matching(start, target, max_work)
  card = Card(start, target, found.matching)

  // A search that stops early may not have caught up with the old module.
  if card.moves.size > old_card.moves.size {
    return Lesson { card: old_card, old_card, is_shortest: false }
  }

  Lesson { card, old_card, is_shortest: found.is_complete }
}
