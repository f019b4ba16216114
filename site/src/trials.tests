// Scenes for tests to try the worm in.
import math { tau }
import random { Rng }
import shading { Vec2, direction, vec2 }
import ./scene { Example, Scene }
import ./support { Support, limbs_of }
import ./worm/chance { between }
import ./worm/worm { Worm }

pub type Spot = Int where -45 <= it <= 45
pub type Span = ((Spot, Spot), (Spot, Spot))

// A scene that's drawn from a seed is like one that a person would make. One that's plotted in
// whole millimeters has the odd cases, such as walls of no length or a worm right on top of one.
pub type Trial =
  | example(Example)
  | drawn(seed: u16)
  | plotted(twigs: List<Span>, corners: List<Span>, put: (Spot, Spot))

pub fn Trial.scene(self) -> Scene {
  match self {
    :example(example) => example.scene()
    :drawn(seed) => drawn_scene(seed)
    :plotted(twigs, corners, put) => Scene {
      supports: twigs.map(((from, to)) => Support.twig([spot(from), spot(to)]))
        + corners.map(((apex, opposite)) => Support.corner(spot(apex), spot(opposite))),
      worm: spot(put),
    }
  }
}

pub fn Trial.put(self) -> Vec2 { @scene().worm else panic("each trial has a worm") }

// The worm once it has spent this many meters. It's none if it couldn't begin.
pub fn Trial.spun(self, meters: Int, seed: Int = 7) -> Worm? {
  var worm = try Worm.settle(limbs_of(@scene().supports), @put(), seed)
  worm.work_until(meters * 1_000_000)
  worm
}

// The six scenes that the page offers, and then some drawn ones.
pub fn first_trials(drawn: u16) -> List<Trial> {
  Example.all.map(example => Trial.example(example))
    + List.filled_by(drawn, seed => Trial.drawn(u16(seed)))
}

// A closed box of this size in millimeters, with the worm in its middle.
pub fn closed_box(half_length: Spot, half_width: Spot) -> Trial {
  a: (Spot, Spot) = (-half_length, -half_width)
  b = (half_length, half_width)
  :plotted([], [(a, b), (b, a)], (0, 0))
}

fn spot(place: (Spot, Spot)) -> Vec2 { vec2(F32(place.0), F32(place.1)) }

// Up to six bent twigs, corners and closed boxes, anywhere on the table.
fn drawn_scene(seed: Int) -> Scene {
  var rng = random.new(seed), supports = List<Support>()
  middle = offset(edit rng, 250)
  for _ in 0..rng.between(1, 6) {
    at = middle + offset(edit rng, 40)
    match rng.below(8) {
      0 | 1 => supports.push(:corner(at, middle + offset(edit rng, 60)))
      2 => {
        (a, b) = (middle - half_a_box(edit rng), middle + half_a_box(edit rng))
        supports.extend([:corner(a, b), :corner(b, a)])
      }
      else => {
        way = direction(between(edit rng, 0, tau)) * between(edit rng, 3, 100)
        supports.push(:twig([at - way, at + offset(edit rng, 8), at + way]))
      }
    }
  }

  Scene { supports, worm: middle + offset(edit rng, 6) }
}

fn offset(edit rng: Rng, most: F32) -> Vec2 {
  vec2(between(edit rng, -most, most), between(edit rng, -most, most))
}

fn half_a_box(edit rng: Rng) -> Vec2 { vec2(between(edit rng, 4, 35), between(edit rng, 4, 16)) }

test "the drawn scenes lead to plenty of ovals, and plenty of sheets" {
  worms = first_trials(40).filter_map(trial => trial.spun(0))
  expect worms.count(worm => worm.site is :oval(_)) >= 15
  expect worms.count(worm => worm.site is :sheet(_)) >= 15
}
