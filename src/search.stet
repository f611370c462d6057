// Looks for the matching that keeps the most sticks in place, and so takes the fewest moves.
//
// This is a branch and bound over the hubs. At each step, the best assignment of the unmatched hubs
// by their gains is both a matching to try and a limit on all the others.
//
// It has two stages. The first only looks for a matching that's at or near the limit, which is
// quick if few sticks move. If that takes too long, the second looks for any that beats the best so
// far.
import graph
import ./ends { Anchors, Gain }
import ./frame { Frame }
import ./kit { Element, HoleCount, Holes, Model }
import ./matching { Matching }
import ./symmetry

// The first stage gets one of this many parts of the work.
const work_parts = 10

// A proposal's table of costs grows as the square of one element's hubs, and takes 400 MB for this
// many. No count may use up the memory, so the search stops sooner than make a larger one.
const max_hubs = 10_000

type Search {
  start: Frame,
  target: Frame,
  elements: List<Element>,  // those that have hubs
  lookalikes: List<Int>,    // for each start hub
  start_anchors: Anchors,
  target_anchors: Anchors,
  // For each start hub, the target hubs that can't both beat `best` and reach the goal, given the
  // pairs matched so far.
  ruled_out: List<List<Size>>,
  best: List<Size>,
  best_kept: Int,
  work_left: Int,
  ran_out: Bool = false,
}

// A start hub and a target hub.
type Pair { ours: Size, theirs: Size, gain: Gain }

// If the search is complete, no matching takes fewer moves.
pub data Found { matching: Matching, is_complete: Bool }

// The two models must have the same parts. The search is limited by a count of its work and not by
// the clock, so that the same rebuild always gives the same card.
pub fn best_matching(start: Model, target: Model, max_work: Size) -> Found {
  claim result.matching.fits(start, target)

  first_work = max_work / work_parts
  holes = holes_to_search(start, target)
  var search = Search.new(Frame.of(start, holes), Frame.of(target, holes), first_work)
  search.aim_for_the_limit()
  if search.ran_out {
    search.ran_out = false
    search.work_left += max_work - first_work
    search.explore(0, goal: 0)
  }

  found = Matching.of(frame.match_caps(search.start, search.target, search.best))
    else panic("the search uses each atom once")
  if not found.fits(start, target) { panic("the search keeps each ball's element") }
  Found { matching: found, is_complete: not search.ran_out }
}

// The holes steer the search, and a lesson that the usual kit can build has to get the same card in
// any kit. So an element only has the kit's own holes if the usual ball won't do.
fn holes_to_search(start: Model, target: Model) -> Holes {
  var holes = Holes()
  for model in [start, target] {
    for ball, used in kit.sticks_per_ball(model.balls.size, model.sticks) {
      element = model.balls[ball]
      if element.usual_holes == 0 or used > element.usual_holes {
        holes.set(element, model.holes.in_ball(element))
      }
    }
  }

  holes
}

fn Search.new(start: Frame, target: Frame, max_work: Size) -> Search {
  best = frame.hubs_in_order(start, target)
  Search {
    start,
    target,
    elements: Element.all.filter(element => start.hubs.any(hub => hub.element == element)),
    lookalikes: ends.lookalikes(start),
    start_anchors: List.filled(best.size, none),
    target_anchors: List.filled(best.size, none),
    ruled_out: List.filled(best.size, []),
    best,
    best_kept: frame.kept_sticks(start, target, best),
    work_left: max_work,
  }
}

// Starts with the most sticks that could be kept as its goal, and lowers that until it's met. A
// high goal gives up on a bad choice at once, where beating `best` would try every way to patch it.
fn Search.aim_for_the_limit(edit self) {
  if not @pay_for_proposal() { return }
  pairs = @propose() else panic("no pair is ruled out yet")
  @keep_if_best(pairs)
  var goal = limit_of(0, pairs)
  while goal > @best_kept and not @ran_out {
    @explore(0, goal)
    goal -= 1
  }
}

// Once this returns, no matching that has the pairs matched so far and keeps `goal` sticks or more
// is better than `best`, unless the work ran out. `banked` is the half sticks that those pairs
// keep.
fn Search.explore(edit self, banked: Int, goal: Int) {
  ruled_out_before = @ruled_out.map(hubs => hubs.size)
  while @pay_for_proposal() and @propose() is some(pairs) {
    @keep_if_best(pairs)
    limit = limit_of(banked, pairs)
    if limit < goal or limit <= @best_kept { break }

    pair = @pair_to_try(pairs)
    @start_anchors[pair.ours] = pair.theirs
    @target_anchors[pair.theirs] = pair.theirs
    @explore(banked + pair.gain.sure, goal)
    @start_anchors[pair.ours] = none
    @target_anchors[pair.theirs] = none
    if @ran_out { break }
    @rule_out(pair)
  }

  for hub, size in ruled_out_before { @ruled_out[hub].truncate(size) }
}

// The most sticks that can be kept, given the best proposal.
fn limit_of(banked: Int, pairs: [Pair]) -> Int {
  (banked + pairs.sum(pair => pair.gain.total())) / 2
}

// A unit of work takes about as long as comparing two hubs. A proposal visits every hub, compares
// the unmatched ones of each element, and then assigns them, which takes cubic time at worst.
fn Search.pay_for_proposal(edit self) -> Bool {
  var work = 16.0 * F64(@start.hubs.size)
  for element in @elements {
    hubs = unmatched(@start, @start_anchors, element).size
    if hubs > max_hubs { @ran_out = true }
    size = F64(hubs)
    work += size * size * (1.0 + size / 256.0)
  }

  if work.to_int(0, @work_left) is some(paid) { @work_left -= paid } else { @ran_out = true }
  not @ran_out
}

// Rules out a pair that's been explored, with every pair that would only lead to the same cards.
fn Search.rule_out(edit self, pair: Pair) {
  theirs = symmetry.interchangeable(@target, @target_anchors, pair.theirs)
  for hub in symmetry.interchangeable(@start, @start_anchors, pair.ours) {
    @ruled_out[hub].extend(theirs)
  }
}

// Pairs off the unmatched hubs for the greatest total gain. Returns none if that can't be done
// without a pair that's ruled out.
fn Search.propose(self) -> List<Pair>? {
  var pairs = List<Pair>()
  for element in @elements {
    holes = @start.holes.in_ball(element)
    ours = unmatched(@start, @start_anchors, element)
    theirs = unmatched(@target, @target_anchors, element)
    our_ends = ours.map(hub => ends.of_hub(@start, @start_anchors, hub))
    their_ends = theirs.map(hub => ends.of_hub(@target, @target_anchors, hub))

    var costs = List<u32>()
    for row, hub in ours {
      for column, other in theirs {
        gain = ends.gain(our_ends[row], their_ends[column]).total()
        costs.push(
          if @ruled_out[hub].has(other) {
            ruled_out_cost(holes, ours.size)
          } else {
            cost(holes, gain)
          }
        )
      }
    }

    for row, assigned in graph.min_cost_assignment(ours.size, theirs.size, costs) {
      column = assigned else panic("both sides have the same parts")
      if @ruled_out[ours[row]].has(theirs[column]) { return none }
      pairs.push(Pair {
        ours: ours[row],
        theirs: theirs[column],
        gain: ends.gain(our_ends[row], their_ends[column]),
      })
    }
  }

  pairs
}

fn max_gain(holes: HoleCount) -> Int { 2 * holes }

fn cost(holes: HoleCount, gain: Size) -> u32 { u32(max_gain(holes) - gain) }

fn ruled_out_cost(holes: HoleCount, hubs: Size) -> u32 { u32(max_gain(holes) * hubs + 1) }

// One pair that's ruled out costs more than a whole assignment without any. So if the cheapest
// assignment has such a pair, they all do, and `propose` is right to give up.
pub proof fn allowed_assignments_are_cheaper(holes: HoleCount, gains: List<Size>) {
  require every gain in gains { gain <= max_gain(holes) }
  claim gains.sum(gain => cost(holes, gain)) < ruled_out_cost(holes, gains.size)
}

fn unmatched(of: Frame, anchors: Anchors, element: Element) -> List<Size> {
  of.hub_numbers().filter(hub => anchors[hub] is none and of.hubs[hub].element == element)
}

fn Search.keep_if_best(edit self, pairs: [Pair]) {
  var anchors = copy @start_anchors
  for pair in pairs { anchors[pair.ours] = pair.theirs }
  partners = anchors.map(anchor => anchor else panic("a proposal has every unmatched hub"))
  kept = frame.kept_sticks(@start, @target, partners)
  if kept > @best_kept {
    @best = partners
    @best_kept = kept
  }
}

fn Search.pair_to_try(self, pairs: [Pair]) -> Pair {
  uncertain = pairs.filter(pair => pair.gain.hoped > 0)
  uncertain.max_by(pair => @priority(pair)) else panic("only hoped gains can miss the limit")
}

// Growing outward from what's matched shows a bad choice soonest. Unusual hubs come first, since
// they have few partners to try, and a plain chain fits almost anywhere until its end is reached.
fn Search.priority(self, pair: Pair) -> (Bool, Int, Int, Int) {
  matched = @start.hubs[pair.ours].links.count(link => @start_anchors[link.hub] is not none)
  (matched > 0, -@lookalikes[pair.ours], matched, pair.gain.hoped)
}
