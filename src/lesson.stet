// Makes the new card, beside the old one that it replaces.
import ./card { Card }
import ./kit { Model }
import ./matching { Matching }
import ./old_module { DifferentParts, NoAnswer, OldModule, WrongMatching, WrongPartsCheck }
import ./parts
import ./repeats
import ./search
import ./side { Side }
import ./spares { Rest }

pub type Lesson {
  pub readonly card: Card,
  pub readonly old_card: Card,
  // whether the card says so, or else that the search stopped early
  pub readonly is_shortest: Bool,
}
  // The card never takes more moves than the old one.
  claim @card.moves.size <= @old_card.moves.size

  // A card with no moves is the shortest, however far the search got.
  claim if @card.moves.is_empty() { @is_shortest }

// `best` calls itself, so this is the call to name in a claim about the lesson that was asked for.
pub fn Lesson.plan(start: Side, target: Side, max_work: Size) -> Lesson {
  proved require start.model.holes == target.model.holes
  claim if succeeds {
    result.card.start == start.model and result.card.target == target.model
  }

  claim if succeeds {
    any Lesson.best(from, to, work) returned found {
      from == start and to == target and work == max_work and result == found
    }
  }

  claim fails == Lesson.search failed _
  claim (fails DifferentParts(_)) == Lesson.search failed DifferentParts(_)
  claim if fails DifferentParts(found) {
    not parts.are_same(start.model, target.model)
      and parts.are_listed(found.mismatches, start.model, target.model)
  }

  Lesson.best(start, target, max_work)
}

// Searches the whole lesson, and then plans the smaller ones that it's made of, each as if it had
// been asked for. Copies of the single lesson's card are used if they take fewer moves, and the
// rest's card if it takes fewer still.
fn Lesson.best(start: Side, target: Side, max_work: Size) -> Lesson {
  proved require start.model.holes == target.model.holes
  claim if succeeds {
    result.card.start == start.model and result.card.target == target.model
  }

  // The old card is always the whole lesson's. So is the card, unless it's a shorter one that's
  // only called the shortest if it has no moves.
  claim if succeeds {
    any Lesson.search(from, to, _) returned found {
      from == start.model
        and to == target.model
        and result.old_card == found.old_card
        and (result == found
          or (result.card.moves.size < found.card.moves.size
            and result.is_shortest == result.card.moves.is_empty()))
    }
  }

  // Repeating a lesson k times never takes more than k times the moves.
  spec k = repeats.copy_count(start, target)
  claim if succeeds and k > 1 {
    any Lesson.best(from, to, _) returned found {
      from == repeats.single(start, k)
        and to == repeats.single(target, k)
        and result.card.moves.size <= k * found.card.moves.size
    }
  }

  // A lesson never takes more moves than it does without its spares.
  claim if succeeds and not result.card.moves.is_empty() and Rest.of(start, target) is some(rest) {
    any Lesson.best(from, to, _) returned found {
      from == rest.start and to == rest.target and result.card.moves.size <= found.card.moves.size
    }
  }

  claim before Lesson.search(_, _, work) { work == max_work }

  // Where there are no spares, only the whole lesson and the single one are searched.
  claim before Lesson.search(from, to, _) {
    (from == start.model and to == target.model)
      or Rest.of(start, target) is not none
      or (k > 1
        and ((from == repeats.single(start, k).model and to == repeats.single(target, k).model)
          or Rest.of(repeats.single(start, k), repeats.single(target, k)) is not none))
  }

  // It only fails as a search does, and any parts that differ are those of the whole lesson.
  claim fails == Lesson.search failed _
  claim (fails DifferentParts(_)) == Lesson.search failed DifferentParts(_)
  claim if succeeds { parts.are_same(start.model, target.model) }
  claim if fails DifferentParts(found) {
    not parts.are_same(start.model, target.model)
      and parts.are_listed(found.mismatches, start.model, target.model)
  }

  var lesson = Lesson.search(start.model, target.model, max_work)
  copies = repeats.copy_count(start, target)
  if copies > 1 {
    (one_start, one_target) = (repeats.single(start, copies), repeats.single(target, copies))
    proof repeats.a_single_lesson_is_not_repeated(start, target, one_start, one_target)
    single = Lesson.best(one_start, one_target, max_work)
    lesson.use_if_shorter(
      repeats.copied(single.card.matching, start, target, copies),
      copies * single.card.moves.size,
    )
  }

  if not lesson.card.moves.is_empty() and Rest.of(start, target) is some(rest) {
    card = Lesson.best(rest.start, rest.target, max_work).card
    lesson.use_if_shorter(rest.with_spares(card.matching), card.moves.size)
  }

  lesson
}

// `matching` was made from a smaller lesson's, and takes `moves`.
fn Lesson.use_if_shorter(edit self, matching: Matching, moves: Int) {
  proved require @card.start.holes == @card.target.holes

  if moves >= @card.moves.size { return }
  card = Card(@card.start, @card.target, matching)
  if card.moves.size != moves {
    panic("each copy takes the single lesson's moves, and a spare none")
  }

  @card = card

  // A still shorter card may mix the balls of two copies, or use those of a spare.
  @is_shortest = @card.moves.is_empty()
}

fn Lesson.search(start: Model, target: Model, max_work: Size) -> Lesson {
  proved require start.holes == target.holes
  claim if succeeds { result.card.start == start and result.card.target == target }
  claim if succeeds {
    result.old_card.start == start and result.old_card.target == target
  }

  // The old card has Python's own matching, for these two models.
  claim if succeeds {
    any OldModule.match_atoms(_, _) returned :ok(atom_of) {
      result.old_card.matching.atom_of == atom_of
    }
  }

  claim before OldModule.match_atoms(from, to) {
    old_module.describes(from, start) and old_module.describes(to, target)
  }

  // A card that has moves is only called the shortest if it's from a search that ran to its end.
  claim if succeeds and result.is_shortest and not result.card.moves.is_empty() {
    found = search.best_matching(start, target, max_work)
    found.is_complete and result.card.matching == found.matching
  }

  // The parts check is as `checked_matching` has it.
  claim OldModule.check_parts.calls.size <= 1 and OldModule.match_atoms.calls.size <= 1
  claim before OldModule.check_parts(from, to) {
    old_module.are_symbols(from, start) and old_module.are_symbols(to, target)
  }

  claim if succeeds { parts.are_same(start, target) }
  claim if fails DifferentParts(found) {
    not parts.are_same(start, target) and parts.are_listed(found.mismatches, start, target)
  }

  claim (fails NoAnswer(_)) == old_module.a_call_broke_off()
  claim if fails WrongPartsCheck(_) {
    any OldModule.check_parts(_, _) returned :ok(mismatches) {
      mismatches != parts.differences(start, target)
    }
  }

  claim if fails WrongMatching(_) {
    parts.are_same(start, target)
      and any OldModule.match_atoms(_, _) returned :ok(atom_of) {
        every right: Matching { right.atom_of != atom_of or not right.fits(start, target) }
      }
  }

  old_card = Card(start, target, old_module.checked_matching(start, target))
  found = search.best_matching(start, target, max_work)
  card = Card(start, target, found.matching)

  // A search that stops early may not have caught up with the old module.
  if card.moves.size > old_card.moves.size {
    return Lesson { card: old_card, old_card, is_shortest: old_card.moves.is_empty() }
  }

  Lesson { card, old_card, is_shortest: found.is_complete or card.moves.is_empty() }
}
