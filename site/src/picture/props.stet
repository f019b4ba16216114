// Draws the supports, and their shadows.
import gpu
import graphics { RenderPass }
import shading { Quad, Rgb, Rgba, black, rgb, smoothstep }
import ../support { Limb, Support }
import ./bark { Leaf, bark_color, leaves_on }
import ./cardboard { Floor, wall_color }
import ./light { Shot, shadow_fall }

// No wood, card or silk is as strong a pink.
const highlight: Rgb = rgb(1, 0.12, 0.5)

pub type Props {
  pub readonly supports: List<Support>,
  limbs: gpu.Buffer<Limb>,
  leaves: gpu.Buffer<Leaf>,
  floors: gpu.Buffer<Floor>,
}

pub fn Props.new(supports: [Support]) -> Props {
  var limbs = List<Limb>(), leaves = List<Leaf>(), floors = List<Floor>()
  for support in supports {
    // A flat wall's other side has no length, and so no direction to be drawn along.
    parts = support.limbs().filter(limb => limb.length() > 0)
    limbs.extend(parts)
    match support {
      :twig(_) => leaves.extend(leaves_on(parts))
      :corner(apex, opposite) => floors.push(Floor { apex, opposite })
    }
  }

  Props {
    supports,
    limbs: gpu.Buffer.of(limbs),
    leaves: gpu.Buffer.of(leaves),
    floors: gpu.Buffer.of(floors),
  }
}

// Shadows go on a picture of their own, where those that overlap don't darken each other.
pub fn Props.draw_shadows(self, edit pass: RenderPass) {
  fall = shadow_fall * 3
  pass.draw_quads(
    @limbs,
    :max,
    limb => Quad.stroke(limb.from + fall, limb.to + fall, limb.radius + 3),
    (pixel, limb) => {
      at = pixel.position_2d() - fall
      black.with_alpha(smoothstep(3, -1.5, (at - limb.nearest(at)).length() - limb.radius))
    },
  )
}

pub fn Props.draw_floors(self, edit pass: RenderPass, shot: Shot) {
  pass.draw_quads(
    @floors,
    :alpha,
    floor => floor.quad(),
    (pixel, floor) => floor.color(pixel.position_2d(), shot),
  )
}

pub fn Props.draw(self, edit pass: RenderPass, shot: Shot) { @draw_tinted(edit pass, shot, 0) }

// They're tinted, and have a bright outline.
pub fn Props.draw_highlighted(self, edit pass: RenderPass, shot: Shot) {
  if @supports.is_empty() { return }
  outline = shot.pixel * 3
  pass.draw_quads(
    @limbs,
    :alpha,
    limb => Quad.stroke(limb.from, limb.to, limb.radius + outline + shot.pixel),
    (pixel, limb) => {
      at = pixel.position_2d()
      way = at - limb.nearest(at)
      distance = if limb.is_card { max(way.x.abs(), way.y.abs()) } else { way.length() }
      highlight.with_alpha(shot.coverage(distance - limb.radius - outline))
    },
  )
  @draw_tinted(edit pass, shot, 0.3)
}

fn Props.draw_tinted(self, edit pass: RenderPass, shot: Shot, tint: F32) {
  pass.draw_quads(
    @leaves,
    :alpha,
    leaf => leaf.quad(),
    (pixel, leaf) => tinted(leaf.color(pixel.uv, pixel.position_2d(), shot), tint),
  )
  pass.draw_quads(
    @limbs,
    :alpha,
    limb => Quad.stroke(limb.from, limb.to, limb.radius * 1.2 + shot.pixel),
    (pixel, limb) => {
      at = pixel.position_2d()
      color = if limb.is_card { wall_color(limb, at, shot) } else { bark_color(limb, at, shot) }
      tinted(color, tint)
    },
  )
}

fn tinted(color: Rgba, tint: F32) -> Rgba { color.rgb().mix(highlight, tint).with_alpha(color.a) }
