// Shows the wall as the worm feels it: a dye for the thickness of its near side, a dot on each
// patch that's within reach, and a ring on the one that the worm is making for. While the
// cocoon is reeled, it has the thickness that's left, and a mark on each pressed bend.
import gpu
import graphics { RenderPass }
import shading { Quad, Rgb, Rgba, Vec2, Vec3, black, rgb, saturate, smoothstep, white }
import ../rules/point { is_within }
import ../rules/wall { swing }
import ../world { World }
import ./light { Shot }

// `thickness` runs from 0 for the thinnest patch to 1 for the thickest. While reeling, 0 is
// for no silk at all and 1 is for the whole cocoon's thickest, so that the wall is seen to thin.
data Dot { at: Vec3, thickness: F32, is_in_reach: Bool = false, is_chosen: Bool = false }

// The whole map fades in as `strength` goes from 0 to 1.
pub type WallMap { dots: List<Dot>, strength: F32, pressed: List<Vec2> = [] }

// It's none until the worm has begun its wall.
pub fn WallMap.of(world: World, strength: F32) -> WallMap? {
  some(spinner) = world.worm.spinner else return none
  patches = spinner.course.wall.patches
  if world.reeling is some(reeling) {
    (left, whole) = (world.thicknesses_left(), try patches.map(patch => patch.thickness).max())
    dots = List.filled_by(patches.size, k => Dot {
      at: patches[k].at.mm(),
      thickness: F32(left[k]) / F32(max(whole, 1)),
    })

    return WallMap { dots, strength, pressed: reeling.pressed.map(bend => bend.at.mm().xy()) }
  }

  turn = try world.last_turn()
  (least, most) = (try turn.thicknesses.min(), try turn.thicknesses.max())
  dots = List.filled_by(patches.size, k => Dot {
    at: patches[k].at.mm(),
    thickness: F32(turn.thicknesses[k] - least) / F32(max(most - least, 1)),
    is_in_reach: is_within(turn.head, patches[k].at, swing),
    is_chosen: k == turn.patch,
  })

  WallMap { dots, strength }
}

// Adds up the patches' colors, with their weights in alpha, for `dyed` to take the average of.
pub fn WallMap.draw_dye(self, edit pass: RenderPass) {
  pass.draw_quads(
    gpu.Buffer.of(@dots.filter(dot => dot.at.z > -1.5)),
    :sum,
    dot => Quad.square(dot.at.xy(), 3.6),
    (pixel, dot) => dot.color().opaque()
      * smoothstep(3.6, 0, (pixel.position_2d() - dot.at.xy()).length()),
  )
}

// A color under the dye keeps its brightness, so that the loops and the worm still show.
pub fn dyed(color: Rgb, dye: Rgba, strength: F32) -> Rgb {
  brightness = (color.r + color.g + color.b) / 3
  (color * (1 - strength * 0.5)).mix(
    dye.rgb() / max(dye.a, 0.001) * (0.06 + brightness * 0.9),
    saturate(dye.a * 2) * strength,
  )
}

pub fn WallMap.draw_markers(self, edit pass: RenderPass, shot: Shot) {
  strength = @strength
  pass.draw_quads(
    gpu.Buffer.of(@dots.filter(dot => dot.is_in_reach).sorted_by(dot => dot.is_chosen)),
    :premultiplied,
    dot => Quad.square(dot.at.xy(), 2),
    (pixel, dot) => dot.marker((pixel.position_2d() - dot.at.xy()).length(), shot) * strength,
  )
}

// All the dark rims go first, so that marks which overlap make one patch.
pub fn WallMap.draw_pressed(self, edit pass: RenderPass, shot: Shot) {
  (places, strength, size) = (gpu.Buffer.of(@pressed), @strength, max(shot.pixel * 2.5, 0.45))
  for (radius, color) in [(size * 1.6, black), (size, white)] {
    pass.draw_quads(
      places,
      :alpha,
      at => Quad.square(at, radius + shot.pixel),
      (pixel, at) => color.with_alpha(
        shot.coverage((pixel.position_2d() - at).length() - radius) * strength
      ),
    )
  }
}

fn Dot.color(self) -> Rgb {
  rgb(0.01, 0.12, 0.75)
    .mix(rgb(0.15, 0.7, 0.7), smoothstep(0, 0.3, @thickness))
    .mix(rgb(1, 0.75, 0.2), smoothstep(0.25, 0.6, @thickness))
    .mix(rgb(0.95, 0.1, 0.02), smoothstep(0.55, 1, @thickness))
}

fn Dot.marker(self, distance: F32, shot: Shot) -> Rgba {
  disc = (@color() * shot.coverage(distance - 0.4)).with_alpha(shot.coverage(distance - 0.52))
  ring = if @is_chosen { shot.coverage((distance - 1.4).abs() - 0.16) } else { 0 }
  disc + white.opaque() * ring
}
