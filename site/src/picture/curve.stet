import shading { Vec3 }

// The place that's `t` of the way from `b` to `c`, on a smooth curve through all four places, and
// the direction of the curve there. It's a Catmull-Rom spline.
pub fn curve_through(a: Vec3, b: Vec3, c: Vec3, d: Vec3, t: F32) -> (Vec3, Vec3) {
  (leaving, arriving, span) = ((c - a) * 0.5, (d - b) * 0.5, c - b)
  (square, cube) = (span * 3 - leaving * 2 - arriving, leaving + arriving - span * 2)
  at = b + (leaving + (square + cube * t) * t) * t
  (at, (leaving + (square * 2 + cube * (3 * t)) * t).normalize_or_zero())
}
