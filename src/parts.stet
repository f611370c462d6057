// Says what the right answer to the parts check is, so that the old module's can be checked.
import ./kit { Element, Model }
import ./tally { Tally }

// An element that the two sides have different numbers of.
pub data Mismatch { element: Text, in_start: Size, in_target: Size }

spec fn differs(element: Element, start: Model, target: Model) -> Bool {
  start.balls.count_of(element) != target.balls.count_of(element)
}

pub spec fn are_same(start: Model, target: Model) -> Bool {
  every element: Element { not differs(element, start, target) }
}

// Whether it names an element that differs, and gives that element's two counts.
spec fn is_true(mismatch: Mismatch, start: Model, target: Model) -> Bool {
  any element: Element {
    differs(element, start, target)
      and mismatch.element == element.symbol
      and mismatch.in_start == start.balls.count_of(element)
      and mismatch.in_target == target.balls.count_of(element)
  }
}

spec fn is_named(element: Element, mismatches: [Mismatch]) -> Bool {
  mismatches.any(mismatch => mismatch.element == element.symbol)
}

// Whether `mismatches` has each element that differs, and nothing else.
spec fn are_listed(mismatches: [Mismatch], start: Model, target: Model) -> Bool {
  mismatches.all(mismatch => is_true(mismatch, start, target)) and every element: Element {
    if differs(element, start, target) { is_named(element, mismatches) }
  }
}

pub spec fn differ_by(mismatches: [Mismatch], start: Model, target: Model) -> Bool {
  not are_same(start, target) and are_listed(mismatches, start, target)
}

// They're in the order of their symbols, as the old module gives them.
pub fn differences(start: Model, target: Model) -> List<Mismatch> {
  claim are_listed(result, start, target)
  claim result.is_empty() == are_same(start, target)

  (ours, theirs) = (Tally.of(start.balls), Tally.of(target.balls))
  var mismatches = List<Mismatch>()
  for at, element in Element.all {
    invariant mismatches.all(mismatch => is_true(mismatch, start, target))
    invariant every done: Element {
      if Int(done) < at and differs(done, start, target) { is_named(done, mismatches) }
    }

    in_start = ours.count(element)
    in_target = theirs.count(element)
    if in_start != in_target {
      mismatches.push(Mismatch { element: element.symbol, in_start, in_target })
    }
  }

  mismatches.sorted_by(mismatch => mismatch.element[..])
}
