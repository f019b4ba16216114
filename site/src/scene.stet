// A scene is all that a person has set out: the supports, and where the worm was put.
import shading { Vec2, vec2 }
import ./support { Support }

pub data Scene { supports: List<Support> = [], worm: Vec2? = none }

// The place to look at, which is where the worm was put, or else where the newest support begins.
pub fn Scene.subject(self) -> Vec2 {
  @worm else @supports.last()?.limbs().first()?.from else vec2(0, 0)
}

// Some scenes to begin from.
pub table Example | title: Str {
  fork            | "Mulberry fork"
  corner          | "Corner of a box"
  brush           | "Crossed twigs"
  cell            | "Narrow cell"
  lone_twig       | "Lone twig"
  tight_gap       | "Too tight a gap"
}

pub fn Example.scene(self) -> Scene {
  match self {
    :fork => Scene {
      supports: [
        twig([(-25, -4), (-40, -8), (-54, -19)]),
        twig([(-24, 23), (-27, 4), (-21, -15), (-8, -30), (-3, -56)]),
        twig([(26, 9), (31, -6), (27, -19), (36, -29)]),
        twig([(-105, 62), (-62, 36), (-26, 23), (4, 21), (30, 7), (58, 4), (84, -12)]),
      ],
      worm: vec2(1, -1),
    }
    :corner => Scene { supports: [:corner(vec2(-22, 17), vec2(62, -48))], worm: vec2(0, 0) }
    :brush => Scene {
      supports: [
        twig([(-62, 58), (-34, 14), (-16, -16), (12, -56)]),
        twig([(58, 56), (33, 12), (13, -20), (-16, -54)]),
        twig([(-84, 12), (-40, 20), (6, 24), (44, 18), (80, 24)]),
      ],
      worm: vec2(0, 3),
    }
    :cell => Scene {
      supports: [:corner(vec2(-26, 11), vec2(26, -11)), :corner(vec2(26, -11), vec2(-26, 11))],
      worm: vec2(0, 0),
    }
    :lone_twig => Scene {
      supports: [twig([(-92, 30), (-44, 14), (0, 1), (40, -14), (76, -22)])],
      worm: vec2(0, -3),
    }
    :tight_gap => Scene {
      supports: [
        twig([(-90, 16), (-40, 9), (2, 7), (44, 9), (82, 6)]),
        twig([(88, -16), (42, -8), (0, -7), (-42, -9), (-78, -20)]),
      ],
      worm: vec2(0, 0),
    }
  }
}

fn twig(path: [(F32, F32)]) -> Support { :twig(path.map(((x, y)) => vec2(x, y))) }
