// A drag that's on its way to being a support.
import shading { Vec2, vec2 }
import ./support { Support }

// A twig's path gets a new place this often, in millimeters, which irons out a shaky hand.
const twig_step: F32 = 5

// Anything smaller than this is taken for a slip.
const smallest: F32 = 6

pub type Stroke { is_corner: Bool, path: List<Vec2>, end: Vec2 }

pub fn Stroke.begin(at: Vec2, is_corner: Bool) -> Stroke {
  Stroke { is_corner, path: [at], end: at }
}

pub fn Stroke.extend(edit self, to: Vec2) {
  @end = to
  if (to - @last()).length() >= twig_step { @path.push(to) }
}

// Moves its end, and leaves no bend on the way.
pub fn Stroke.aim(edit self, at: Vec2) { @end = at }

fn Stroke.last(self) -> Vec2 { @path[@path.size - 1] }

// What it would make if it were let go now.
pub fn Stroke.support(self) -> Support? {
  start = @path[0]
  if @is_corner {
    // A drag that's nearly level or nearly upright makes one flat wall.
    size = (@end - start).map(side => if side.abs() < smallest { 0 } else { side })
    return if size == vec2(0, 0) { none } else { :corner(start, start + size) }
  }

  path = if (@end - @last()).length() > 1 { @path + [@end] } else { copy @path }
  if path.all(place => (place - start).length() < smallest) { none } else { :twig(path) }
}
