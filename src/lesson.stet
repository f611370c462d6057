// Makes the new card, beside the old one that it replaces.
import ./card { Card }
import ./kit { Model }
import ./old_module { OldModule }
import ./search

pub type Lesson { pub readonly card: Card, pub readonly old_card: Card }
  // The card never takes more moves than the old one.
  claim @card.moves.size <= @old_card.moves.size

pub fn Lesson.plan(start: Model, target: Model) -> Lesson {
  claim if succeeds { result.card.start == start and result.card.target == target }
  claim if succeeds {
    result.old_card.start == start and result.old_card.target == target
  }

  claim if succeeds {
    last OldModule.match_atoms returned atom_of and result.old_card.matching.atom_of == atom_of
  }

  old_card = Card(start, target, old_module.checked_matching(start, target))
  found = Card(start, target, search.best_matching(start, target))
  Lesson { card: if found.moves.size <= old_card.moves.size { found } else { old_card }, old_card }
}
