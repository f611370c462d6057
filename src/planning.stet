// Plans a lesson for either command, and turns each problem into the failure that a user sees.
import ./failure { Failure }
import ./formula_advice
import ./lesson { Lesson }
import ./old_module { Problem, checked_matching }
import ./options { Effort, work_per_effort }
import ./parts
import ./refusals { describe }
import ./side { Side }

pub fn plan_or_refuse(start: Side, target: Side, effort: Effort) -> Lesson {
  proved require start.model.holes == target.model.holes
  claim if succeeds {
    any Lesson.plan(from, to, work) returned found {
      from == start and to == target and work == effort * work_per_effort and result == found
    }
  }

  // Sides are said to differ just if the parts check found that they do, and by what it found.
  claim fails == checked_matching failed _
  claim (fails Failure { trouble: :different_parts, .. })
    == checked_matching failed Problem.different_parts(_)
  claim if fails Failure { trouble: :different_parts, messages } {
    any checked_matching(_, _) failed Problem.different_parts(found) {
      parts.differ_by(found, start.model, target.model)
        and messages.size == 1
        and messages[0] == describe(found) + formula_advice.explanation(start.terms, target.terms)
    }
  }

  Lesson.plan(start, target, effort * work_per_effort) catch e {
    fail match e {
      :different_parts(found) =>
        Failure(:different_parts, refusals.different_parts(found, start, target))
      :wrong_parts_check => Failure(:no_card, "the old module's parts check is wrong")
      :wrong_matching => Failure(:no_card, "the old module's matching is wrong")
      :no_answer => Failure(:no_card, "the old module gave no answer")
    }
  }
}

// Whether `planned` is the lesson that was planned last, and it was for these two sides.
pub spec fn is_latest_plan(start: Side, target: Side, planned: Lesson) -> Bool {
  last plan_or_refuse(from, to, _) returned found
    and from == start
    and to == target
    and found == planned
}
