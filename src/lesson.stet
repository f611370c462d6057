// Makes the new card, beside the old one that it replaces.
import ./card { Card }
import ./matching { Matching }
import ./old_module { OldModule, Problem, checked_matching }
import ./parts
import ./repeats
import ./search
import ./side { Side }
import ./spares { Rest }

pub type Lesson {
  pub readonly card: Card,
  pub readonly old_card: Card,
  pub readonly is_shortest: Bool,  // if not, the card says that the search stopped early
}
  // The card is for the same rebuild as the old one, and never takes more moves.
  claim @card.start == @old_card.start and @card.target == @old_card.target
  claim @card.moves.size <= @old_card.moves.size

  // A card with no moves is the shortest, however far the search got.
  claim if @card.moves.is_empty() { @is_shortest }

spec fn is_for(card: Card, start: Side, target: Side) -> Bool {
  card.start == start.model and card.target == target.model
}

// Searches the whole lesson, and then plans the smaller ones that it's made of, each as if it had
// been asked for. Copies of the single lesson's card are used if they take fewer moves, and the
// rest's card if it takes fewer still.
pub fn Lesson.plan(start: Side, target: Side, max_work: Size) -> Lesson {
  proved require start.model.holes == target.model.holes
  claim if succeeds { is_for(result.card, start, target) }

  // The old card is always the whole lesson's, with the old module's own matching.
  claim if succeeds {
    any checked_matching(from, to) returned matching {
      from == start.model and to == target.model and result.old_card.matching == matching
    }
  }

  // The card is the whole lesson's too, unless it's a shorter one, which is only called the
  // shortest if it has no moves.
  claim if succeeds {
    any Lesson.search_whole(_, _) returned found {
      result.old_card == found.old_card
        and (result == found
          or (result.card.moves.size < found.card.moves.size
            and result.is_shortest == result.card.moves.is_empty()))
    }
  }

  // Repeating a lesson k times never takes more than k times the moves.
  spec k = repeats.copy_count(start, target)
  claim if succeeds and k > 1 {
    any Lesson.plan(from, to, _) returned found {
      from == repeats.single(start, k)
        and to == repeats.single(target, k)
        and result.card.moves.size <= k * found.card.moves.size
    }
  }

  // A lesson never takes more moves than it does without its spares.
  claim if succeeds and not result.card.moves.is_empty() and Rest.of(start, target) is some(rest) {
    any Lesson.plan(from, to, _) returned found {
      from == rest.start and to == rest.target and result.card.moves.size <= found.card.moves.size
    }
  }

  claim before Lesson.search_whole(_, work) { work == max_work }

  // Where there are no spares, only the whole lesson and the single one are searched.
  claim before Lesson.search_whole(card, _) {
    is_for(card, start, target)
      or Rest.of(start, target) is not none
      or (k > 1
        and (is_for(card, repeats.single(start, k), repeats.single(target, k))
          or Rest.of(repeats.single(start, k), repeats.single(target, k)) is not none))
  }

  // Python is asked once for each search, by `checked_matching`, whose claims say when it fails.
  claim never uses OldModule except [checked_matching]
  claim if succeeds {
    checked_matching.calls.size == Lesson.search_whole.calls.size
  }

  claim fails == checked_matching failed _
  claim every checked_matching(_, _) failed problem { fails Problem(same) and same == problem }

  // The parts check is the whole lesson's, since a smaller one then has the same balls too.
  claim if succeeds { parts.are_same(start.model, target.model) }
  claim if fails Problem.different_parts(found) {
    parts.differ_by(found, start.model, target.model)
  }

  old_card = Card(start.model, target.model, checked_matching(start.model, target.model))
  var lesson = Lesson.search_whole(old_card, max_work)
  copies = repeats.copy_count(start, target)
  if copies > 1 {
    (one_start, one_target) = (repeats.single(start, copies), repeats.single(target, copies))
    proof repeats.a_single_lesson_is_not_repeated(start, target, one_start, one_target)
    single = Lesson.plan(one_start, one_target, max_work)
    lesson.use_if_shorter(
      repeats.copied(single.card.matching, start, target, copies),
      copies * single.card.moves.size,
    )
  }

  if not lesson.card.moves.is_empty() and Rest.of(start, target) is some(rest) {
    card = Lesson.plan(rest.start, rest.target, max_work).card
    lesson.use_if_shorter(rest.with_spares(card.matching), card.moves.size)
  }

  lesson
}

// `matching` was made from a smaller lesson's, and takes `moves`.
fn Lesson.use_if_shorter(edit self, matching: Matching, moves: Int) {
  proved require @card.start.holes == @card.target.holes
  claim @old_card == old @old_card
  claim if moves < old @card.moves.size {
    @card.moves.size == moves and @is_shortest == (moves == 0)
  } else {
    self == old self
  }

  if moves >= @card.moves.size { return }
  card = Card(@card.start, @card.target, matching)
  if card.moves.size != moves {
    panic("each copy takes the single lesson's moves, and a spare none")
  }

  @card = card

  // A still shorter card may mix the balls of two copies, or use those of a spare.
  @is_shortest = @card.moves.is_empty()
}

// Makes one search of all the old card's balls, with no regard to copies or spares.
fn Lesson.search_whole(take old_card: Card, max_work: Size) -> Lesson {
  proved require old_card.start.holes == old_card.target.holes
  claim result.old_card == old old_card

  // A card that has moves is only called the shortest if it's from a search that ran to its end.
  claim if result.is_shortest and not result.card.moves.is_empty() {
    found = search.best_matching(result.old_card.start, result.old_card.target, max_work)
    found.is_complete and result.card.matching == found.matching
  }

  found = search.best_matching(old_card.start, old_card.target, max_work)
  card = Card(old_card.start, old_card.target, found.matching)

  // A search that stops early may not have caught up with the old module.
  if card.moves.size > old_card.moves.size {
    return Lesson { card: old_card, old_card, is_shortest: old_card.moves.is_empty() }
  }

  Lesson { card, old_card, is_shortest: found.is_complete or card.moves.is_empty() }
}
