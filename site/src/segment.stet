// A straight line between two places on the table, in millimeters.
import shading { Vec2, vec2 }

pub data Segment { from: Vec2, to: Vec2 }

// The place on it that's nearest to another.
pub fn Segment.nearest(self, place: Vec2) -> Vec2 {
  span = @to - @from
  @from + span * ((place - @from).dot(span) / max(span.length_squared(), 1e-6)).clamp(0, 1)
}

pub fn Segment.distance_to(self, place: Vec2) -> F32 { (@nearest(place) - place).length() }

// If the way from `from` to `to` crosses it, this is how far along the way, from 0 to 1.
pub fn Segment.crossing(self, from: Vec2, to: Vec2) -> F32? {
  (way, span) = (to - from, @to - @from)
  turn = way.cross(span)
  if turn == 0 { return none }
  (along_way, along_span) = ((@from - from).cross(span) / turn, (@from - from).cross(way) / turn)
  if 0 < along_way <= 1 and 0 <= along_span <= 1 { along_way } else { none }
}

test "a way crosses a segment only between the ends of both" {
  segment = Segment { from: vec2(0, 0), to: vec2(10, 0) }
  expect segment.crossing(vec2(5, -1), vec2(5, 3)) == 0.25
  expect segment.crossing(vec2(11, -1), vec2(11, 3)) is none
  expect segment.crossing(vec2(5, -3), vec2(5, -1)) is none
  expect segment.crossing(vec2(0, 1), vec2(10, 1)) is none
  expect segment.nearest(vec2(14, 3)) == vec2(10, 0)
}
