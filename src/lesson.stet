// Makes the new card, beside the old one that it replaces.
import ./card { Card }
import ./kit { Model }
import ./matching { Matching }
import ./old_module { DifferentParts, OldModule, WrongMatching, WrongPartsCheck }
import ./parts
import ./repeats
import ./search
import ./side { Side }

pub type Lesson {
  pub readonly card: Card,
  pub readonly old_card: Card,
  pub readonly is_shortest: Bool,  // false for copies, and after a search that stopped early
}
  // The card never takes more moves than the old one.
  claim @card.moves.size <= @old_card.moves.size

// Whether its card says so. One with no moves is the shortest, however far the search got.
pub fn Lesson.stopped_early(self) -> Bool { not @is_shortest and not @card.moves.is_empty() }

// Searches the whole lesson. If its counts have a common divisor, this also searches the single
// lesson, and uses copies of that one's card if they take fewer moves.
pub fn Lesson.plan(start: Side, target: Side, max_work: Size) -> Lesson {
  proved require start.model.holes == target.model.holes
  claim if succeeds {
    result.card.start == start.model and result.card.target == target.model
  }

  // The old card is always the whole lesson's. So is the card, unless it's a shorter one that isn't
  // called the shortest.
  claim if succeeds {
    any Lesson.search(from, to, _) returned found {
      from == start.model
        and to == target.model
        and result.old_card == found.old_card
        and (result == found
          or (result.card.moves.size < found.card.moves.size and not result.is_shortest))
    }
  }

  // Repeating a lesson k times never takes more than k times the moves.
  spec k = repeats.copy_count(start, target)
  claim if succeeds and k > 1 {
    any Lesson.search(from, to, _) returned found {
      from == repeats.single(start, k).model
        and to == repeats.single(target, k).model
        and result.card.moves.size <= k * found.card.moves.size
    }
  }

  claim before Lesson.search(_, _, work) { work == max_work }
  claim before Lesson.search(from, to, _) {
    (from == start.model and to == target.model)
      or (k > 1
        and from == repeats.single(start, k).model
        and to == repeats.single(target, k).model)
  }

  // It only fails as a search does, and any parts that differ are those of the whole lesson.
  claim fails == Lesson.search failed _
  claim (fails DifferentParts(_)) == Lesson.search failed DifferentParts(_)
  claim if succeeds { parts.are_same(start.model, target.model) }
  claim if fails DifferentParts(found) {
    not parts.are_same(start.model, target.model)
      and parts.are_listed(found.mismatches, start.model, target.model)
  }

  whole = Lesson.search(start.model, target.model, max_work)
  copies = repeats.copy_count(start, target)
  if copies <= 1 { return whole }

  single = Lesson.search(
    repeats.single(start, copies).model,
    repeats.single(target, copies).model,
    max_work,
  )
  moves = copies * single.card.moves.size
  if moves >= whole.card.moves.size { return whole }

  card =
    Card(start.model, target.model, repeats.copied(single.card.matching, start, target, copies))
  if card.moves.size != moves { panic("each copy takes the single lesson's moves") }

  // Copies of a shortest card needn't be the shortest, since a shorter one may mix their balls.
  Lesson { card, old_card: whole.old_card, is_shortest: false }
}

fn Lesson.search(start: Model, target: Model, max_work: Size) -> Lesson {
  proved require start.holes == target.holes
  claim if succeeds { result.card.start == start and result.card.target == target }
  claim if succeeds {
    result.old_card.start == start and result.old_card.target == target
  }

  // The old card has Python's own matching, for these two models.
  claim if succeeds {
    last OldModule.match_atoms returned atom_of and result.old_card.matching.atom_of == atom_of
  }

  claim before OldModule.match_atoms(from, to) {
    old_module.describes(from, start) and old_module.describes(to, target)
  }

  // A card is only called the shortest if it's from a search that ran to its end.
  claim if succeeds and result.is_shortest {
    found = search.best_matching(start, target, max_work)
    found.is_complete and result.card.matching == found.matching
  }

  // The parts check is as `checked_matching` has it.
  claim before OldModule.check_parts(from, to) {
    old_module.are_symbols(from, start) and old_module.are_symbols(to, target)
  }

  claim if succeeds { parts.are_same(start, target) }
  claim if fails DifferentParts(found) {
    not parts.are_same(start, target) and parts.are_listed(found.mismatches, start, target)
  }

  claim if fails WrongPartsCheck(_) {
    last OldModule.check_parts returned mismatches
      and mismatches != parts.differences(start, target)
  }

  claim if fails WrongMatching(_) {
    parts.are_same(start, target)
      and last OldModule.match_atoms returned atom_of
      and every right: Matching { right.atom_of != atom_of or not right.fits(start, target) }
  }

  old_card = Card(start, target, old_module.checked_matching(start, target))
  found = search.best_matching(start, target, max_work)
  card = Card(start, target, found.matching)

  // A search that stops early may not have caught up with the old module.
  if card.moves.size > old_card.moves.size {
    return Lesson { card: old_card, old_card, is_shortest: false }
  }

  Lesson { card, old_card, is_shortest: found.is_complete }
}
