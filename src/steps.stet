// Puts a card's moves in the order that a pupil makes them, which is one molecule after another.
import ./card { Card, Move }
import ./side { Side }

// A move, and the position in the target of the molecule that it's listed under.
pub data Step { molecule: Size, move: Move }

pub fn in_order(card: Card, target: Side) -> List<Step> {
  proved require card.target == target.model

  molecule_of = card.matching.atom_of.map(atom => target.molecule_of[atom])
  var steps = card.moves.map(move => Step { molecule: first_touched(move, molecule_of), move })
  steps.sort_by_int(step => step.rank())
  steps
}

fn first_touched(move: Move, molecule_of: [Size]) -> Size {
  min(molecule_of[move.stick().low], molecule_of[move.stick().high])
}

// A molecule's pulls come before its adds.
fn Step.rank(self) -> Int {
  2 * @molecule + if @move is :add(_) { 1 } else { 0 }
}
