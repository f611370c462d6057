// Says which ball of the start stands for each atom of the target.
import ./kit { Element, Model, Stick, holes_used }

// `atom_of[ball]` is a position in the target, and `ball_of[atom]` is one in the start.
pub type Matching { pub readonly atom_of: List<Size>, pub readonly ball_of: List<Size> }
  // It's one to one: no ball is used twice, and no atom is left out.
  claim @atom_of.size == @ball_of.size
  claim every ball, atom in @atom_of { atom < @ball_of.size and @ball_of[atom] == ball }
  claim every atom, ball in @ball_of { ball < @atom_of.size and @atom_of[ball] == atom }

// Returns none unless `atom_of` has each of its own positions once.
pub fn Matching.of(atom_of: [Size]) -> Matching? {
  claim if result is some(matching) { matching.atom_of == atom_of }
  claim every right: Matching {
    if right.atom_of == atom_of { result is not none }
  }

  var ball_of = List<Size>.filled(atom_of.size, 0)
  for ball, atom in atom_of {
    if atom >= ball_of.size { return none }
    ball_of[atom] = ball
  }

  for ball, atom in atom_of {
    if ball_of[atom] != ball { return none }
  }

  for atom, ball in ball_of {
    if ball >= atom_of.size or atom_of[ball] != atom { return none }
  }

  Matching { atom_of, ball_of }
}

// Whether it covers both models, and pairs each ball with an atom of its own element.
pub fn Matching.fits(self, start: Model, target: Model) -> Bool {
  claim result
    == (start.balls.size == @atom_of.size
      and target.balls.size == @atom_of.size
      and every ball, atom in @atom_of { start.balls[ball] == target.balls[atom] })

  if start.balls.size != @atom_of.size or target.balls.size != @atom_of.size { return false }
  for ball, atom in @atom_of {
    if start.balls[ball] != target.balls[atom] { return false }
  }

  true
}

// Returns the target's sticks, as sticks between the start's balls.
pub fn Matching.wanted_sticks(self, target: Model) -> List<Stick> {
  require target.balls.size == @ball_of.size
  claim result.size == target.sticks.size
  claim every at, stick in target.sticks {
    (result[at].low == @ball_of[stick.low] and result[at].high == @ball_of[stick.high])
      or (result[at].low == @ball_of[stick.high] and result[at].high == @ball_of[stick.low])
  }

  claim every ball, atom in @atom_of { holes_used(result, ball) == holes_used(target.sticks, atom) }
  claim every stick: Stick {
    if stick.high < @atom_of.size {
      result.count_of(stick)
        == target.sticks.count_of(Stick.between(@atom_of[stick.low], @atom_of[stick.high]))
    }
  }

  var wanted = List<Stick>()
  for stick in target.sticks {
    wanted.push(Stick.between(@ball_of[stick.low], @ball_of[stick.high]))
  }

  wanted
}
