// Puts a card's moves in the order that a pupil makes them, which is one molecule after another.
import ./card { Card, Move }
import ./side { Side }

// A move, and the position in the target of the molecule that it's listed under.
pub data Step { molecule: Size, move: Move }

// With `max_sticks`, a molecule that would run out of sticks also takes pulls from later ones.
pub fn in_order(card: Card, target: Side, max_sticks: Size?) -> List<Step> {
  proved require card.target == target.model

  molecule_of = card.matching.atom_of.map(atom => target.molecule_of[atom])
  steps = ranked(card.moves.map(move => Step { molecule: first_touched(move, molecule_of), move }))
  limit = max_sticks else return steps
  with_early_pulls(steps, limit - card.start.sticks.size)
}

// The first adds use the spare sticks. Each one after those needs the stick of one more pull, so
// that pull can't wait for a later molecule than the add's.
fn with_early_pulls(steps: [Step], spare: Int) -> List<Step> {
  adds = steps.filter(step => step.move is :add(_))
  var pulls = steps.filter(step => step.move is :pull(_))
  for at, edit pull in pulls {
    if adds.get(spare + at) is some(add) { pull.molecule = min(pull.molecule, add.molecule) }
  }

  ranked(pulls + adds)
}

fn ranked(take steps: List<Step>) -> List<Step> {
  steps.sort_by_int(step => step.rank())
  steps
}

fn first_touched(move: Move, molecule_of: [Size]) -> Size {
  min(molecule_of[move.stick().low], molecule_of[move.stick().high])
}

// A molecule's pulls come before its adds.
fn Step.rank(self) -> Int {
  2 * @molecule + if @move is :add(_) { 1 } else { 0 }
}
