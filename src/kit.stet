// The parts of a model kit, and the models that can be built from them.

// The elements are in the order that a formula lists them in. `valence` is the number of sticks
// that the atom usually has. The usual kit has no ball for an element with 0 holes.
pub table Element | symbol: Str | usual_holes: Size | valence: Int {
  carbon          | "C"         | 4                 | 4
  hydrogen        | "H"         | 1                 | 1
  aluminum        | "Al"        | 0                 | 3
  bromine         | "Br"        | 1                 | 1
  calcium         | "Ca"        | 2                 | 2
  chlorine        | "Cl"        | 1                 | 1
  copper          | "Cu"        | 0                 | 2
  fluorine        | "F"         | 1                 | 1
  iron            | "Fe"        | 0                 | 2
  iodine          | "I"         | 1                 | 1
  potassium       | "K"         | 1                 | 1
  magnesium       | "Mg"        | 2                 | 2
  nitrogen        | "N"         | 4                 | 3
  sodium          | "Na"        | 1                 | 1
  oxygen          | "O"         | 2                 | 2
  phosphorus      | "P"         | 5                 | 3
  sulfur          | "S"         | 6                 | 2
  silicon         | "Si"        | 0                 | 4
  zinc            | "Zn"        | 0                 | 2
}

pub const max_holes = 6

pub type HoleCount = Int where 1 <= it <= max_holes

pub const element_count = Element.all.size

// The holes in a kit's balls. `Holes()` is the usual kit.
pub type Holes { own: [HoleCount?; element_count] }

pub fn Holes.new() -> Holes { Holes { own: [none; element_count] } }

// Returns 0 if the kit has no such ball.
pub fn Holes.in_ball(self, element: Element) -> Size { @own[Int(element)] else element.usual_holes }

pub fn Holes.set(edit self, element: Element, count: HoleCount) { @own[Int(element)] = count }

// A stick joins two balls, which are named by their positions in a model.
pub data Stick { low: Size, high: Size } where low < high

pub Stick is Ordered

pub fn Stick.between(a: Size, b: Size) -> Stick {
  require a != b
  claim (result.low == a and result.high == b) or (result.low == b and result.high == a)

  Stick { low: min(a, b), high: max(a, b) }
}

pub spec fn holes_used(sticks: [Stick], ball: Int) -> Int {
  sticks.count(stick => stick.low == ball or stick.high == ball)
}

// All the sticks between two balls. A double bond has the order 2.
pub data Bond { stick: Stick, order: Size }

// How many sticks `bonds` has between the same two balls as `stick`.
pub spec fn order_in(bonds: [Bond], stick: Stick) -> Int {
  bonds.sum(bond => if bond.stick == stick { bond.order } else { 0 })
}

// Gathers the sticks into bonds, in the order of their balls.
pub fn bonds_of(sticks: [Stick]) -> List<Bond> {
  claim every stick: Stick { order_in(result, stick) == sticks.count_of(stick) }
  claim every bond in result { bond.order > 0 and sticks.has(bond.stick) }

  sorted = sticks.sorted()
  var bonds = List<Bond>()
  for at, next in sorted {
    invariant every stick: Stick { order_in(bonds, stick) == sorted[..at].count_of(stick) }

    if bonds.last()?.stick == next {
      bonds[bonds.size - 1].order += 1
    } else {
      bonds.push(Bond { stick: next, order: 1 })
    }
  }

  bonds
}

// One or more molecules. A double bond is the same stick twice.
pub type Model {
  pub readonly balls: List<Element>,
  pub readonly sticks: List<Stick>,
  pub readonly holes: Holes,
}
  claim every stick in @sticks { stick.high < @balls.size }
  claim every ball in 0..@balls.size { holes_used(@sticks, ball) <= @holes.in_ball(@balls[ball]) }

pub data TooFewHoles { ball: Size, sticks: Int }

// Fails if a ball can't hold its sticks.
pub fn Model.of(balls: [Element], sticks: [Stick], holes: Holes = Holes()) -> Model {
  require sticks.all(stick => stick.high < balls.size)
  claim succeeds
    == every ball in 0..balls.size { holes_used(sticks, ball) <= holes.in_ball(balls[ball]) }
  claim if succeeds {
    result.balls == balls and result.sticks == sticks and result.holes == holes
  }

  for ball, used in sticks_per_ball(balls.size, sticks) {
    if used > holes.in_ball(balls[ball]) { fail TooFewHoles { ball, sticks: used } }
  }

  Model { balls, sticks, holes }
}

pub fn sticks_per_ball(ball_count: Size, sticks: [Stick]) -> List<Int> {
  require sticks.all(stick => stick.high < ball_count)
  claim result.size == ball_count
  claim every ball in 0..ball_count { result[ball] == holes_used(sticks, ball) }

  var used = List.filled(ball_count, 0)
  for stick in sticks {
    used[stick.low] += 1
    used[stick.high] += 1
  }

  used
}

// The sticks that a lesson needs. These are enough for any of its cards, since a molecule can take
// later pulls early.
pub fn sticks_needed(start: Model, target: Model) -> Size {
  max(start.sticks.size, target.sticks.size)
}
