// The walls of a scene's boxes, and whether they're in the worm's way. It can climb over a twig.
//
// These answers only shape the worm's plans. Whatever they are, a Thread turns down any silk that
// crosses a wall's middle line or a seam. There are three of them because a scene is kept without
// its thread, so giving a move another's answer would change people's cocoons. boxes.tests has a
// scene for each difference.
import shading { Vec2 }
import ../rules/card { Card }
import ../rules/joint { joints_let_by, seam_between }
import ../rules/point { Point }
import ../segment { Segment }
import ../support { Limb, card_radius }

// `cards` has the walls in whole micrometers, for the rules. `drawn` has the same walls' middle
// lines before they were rounded, since even a micrometer's difference leads to another thread.
pub type Boxes { pub readonly cards: List<Card>, drawn: List<Segment> }

pub fn Boxes.among(limbs: [Limb]) -> Boxes {
  claim result.cards == limbs.filter_map(Limb.card)

  Boxes {
    cards: limbs.filter_map(Limb.card),
    drawn: limbs.filter(limb => limb.is_card).map(Limb.axis),
  }
}

// Whether a worm at `from` counts a place among those that it could tie its scaffold to. Only a
// middle line hides one. A place behind a joint counts, even if no line can get there, because
// the worm picks from them all by number, and so would pick others if one were left out.
pub fn Boxes.let_see(self, from: Point, to: Point) -> Bool {
  not @drawn.any(wall => wall.crossing(from.mm().xy(), to.mm().xy()) is not none)
}

// Whether it can shuffle to an oval's place, or reach to its first fastening. No Thread checks
// those moves, so joints are looked at here. It may brush through the card, as silk may, and it has
// to, to fasten to a wall.
pub fn Boxes.let_reach(self, from: Point, to: Point) -> Bool {
  claim if result { joints_let_by(@cards, from, to) }

  @let_see(from, to) and joints_let_by(@cards, from, to)
}

// Whether it can crawl to a sheet's place. That may be a long way round the ends of walls, so it
// stays out of the card altogether, except to climb down from a wall that it was put on.
pub fn Boxes.let_crawl(self, from: Point, to: Point) -> Bool {
  claim if result { joints_let_by(@cards, from, to) }
  claim if result {
    every card in @cards { not card.middle_line().is_crossed_by(from, to) }
  }

  @cards.all(card => is_crawled_past(card, from, to)) and joints_let_by(@cards, from, to)
}

fn is_crawled_past(card: Card, from: Point, to: Point) -> Bool {
  not card.middle_line().is_crossed_by(from, to)
    and (card.squared_gap_to(from) == 0 or card.faces().all(face => face.is_missed_by(from, to)))
}

// Whether it has room to curl up at a place.
pub fn Boxes.leave_room_at(self, place: Point) -> Bool {
  @cards.all(card => card.leaves_room_at(place))
}

// How far a place is from the nearest wall, if there's one, counting its ends as round.
pub fn Boxes.gap_to(self, place: Vec2) -> F32? {
  @drawn.map(wall => wall.distance_to(place) - card_radius).min()
}

// The lines that stop silk: the walls' middle lines, nearest to a place first, and then the seams.
pub fn Boxes.lines_around(self, place: Vec2) -> List<Segment> {
  walls = List.filled_by(@drawn.size, k => k).sorted_by(k => @drawn[k].distance_to(place))
  seams = walls
    .flat_map(k => walls.filter_map(other => seam_between(@cards[k], @cards[other])))
    .map(seam => Segment { from: seam.from.mm().xy(), to: seam.to.mm().xy() })
  walls.map(k => @drawn[k]) + seams.sorted_by(seam => seam.distance_to(place))
}
