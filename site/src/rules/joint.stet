// Where the walls of two corners touch or overlap. Silk may sink into a wall as far as its middle
// line, and two of those needn't meet, so a seam runs through the card from one to the other.
import ./barrier { Barrier }
import ./card { Card, half_thickness }
import ./point { Coordinate, Point }

const thickness = 2 * half_thickness

// It's none if there's a gap between their faces, or they start from the same apex.
pub fn seam_between(card: Card, other: Card) -> Barrier? {
  if card.from == other.from or is_out_of_touch(card, other.from, other.to) { return none }
  (from_x, to_x) = nearest_of(card.from.x, card.to.x, other.from.x, other.to.x)
  (from_y, to_y) = nearest_of(card.from.y, card.to.y, other.from.y, other.to.y)
  Barrier { from: Point { x: from_x, y: from_y }, to: Point { x: to_x, y: to_y } }
}

// Whether all that's between `a` and `b` is over a wall's thickness from its middle line.
fn is_out_of_touch(card: Card, a: Point, b: Point) -> Bool {
  gap(card.from.x, card.to.x, a.x, b.x) > thickness
    or gap(card.from.y, card.to.y, a.y, b.y) > thickness
}

// These two are about the range from `a` to `b`, and the one from `c` to `d`.
fn gap(a: Coordinate, b: Coordinate, c: Coordinate, d: Coordinate) -> Int {
  max(min(a, b) - max(c, d), min(c, d) - max(a, b))
}

fn nearest_of(
  a: Coordinate,
  b: Coordinate,
  c: Coordinate,
  d: Coordinate,
) -> (Coordinate, Coordinate) {
  start = max(min(a, b), min(c, d))
  (min(start, max(a, b)), min(start, max(c, d)))
}

// Whether a straight stretch of silk from `a` to `b` misses the seams of all these walls.
pub fn misses_seams(cards: [Card], a: Point, b: Point) -> Bool {
  claim result == every card in cards {
    every other in cards {
      if seam_between(card, other) is some(seam) { seam.is_missed_by(a, b) }
    }
  }

  near = cards.filter(card => not is_out_of_touch(card, a, b))
  near.all(card => near.all(other => seam_between(card, other)?.is_missed_by(a, b) else true))
}

// Whether a worm can go straight from `a` to `b` across no seam, and no wall that has one.
pub fn joints_let_by(cards: [Card], a: Point, b: Point) -> Bool {
  claim result == every card in cards {
    every other in cards {
      if seam_between(card, other) is some(seam) {
        not seam.is_crossed_by(a, b) and not card.middle_line().is_crossed_by(a, b)
      }
    }
  }

  cards.all(
    card => is_out_of_touch(card, a, b) or cards.all(other => {
      seam = seam_between(card, other) else return true
      not seam.is_crossed_by(a, b) and not card.middle_line().is_crossed_by(a, b)
    })
  )
}

// Whether the place (x, y) / parts is within `margin` of a wall's middle line, with square ends.
pub spec fn is_in(card: Card, margin: Int, x: Int, y: Int, parts: Int) -> Bool {
  (min(card.from.x, card.to.x) - margin) * parts
      <= x
      <= (max(card.from.x, card.to.x) + margin) * parts
    and (min(card.from.y, card.to.y) - margin) * parts
      <= y
      <= (max(card.from.y, card.to.y) + margin) * parts
}

// If two walls have any place in common, a line joins their middle lines: a seam, or their apex.
pub proof fn every_joint_is_shut(card: Card, other: Card, x: Int, y: Int) {
  require is_in(card, 1500, x, y, 1) and is_in(other, 1500, x, y, 1)
  claim card.from == other.from
    or seam_between(card, other) is some(seam)
      and is_in(card, 0, seam.from.x, seam.from.y, 1)
      and is_in(other, 0, seam.to.x, seam.to.y, 1)
}

// A seam shuts no real gap, since every place on it is in one of its two walls. The place is the
// mix of `s` parts of one end with `t` parts of the other.
pub proof fn seams_are_in_the_card(card: Card, other: Card, s: Size, t: Size) {
  claim if seam_between(card, other) is some(seam) {
    is_in(
      if s >= t { card } else { other },
      1500,
      seam.from.x * s + seam.to.x * t,
      seam.from.y * s + seam.to.y * t,
      s + t,
    )
  }
}
