// How the worm looks: a row of overlapping beads, close enough together to read as one soft body.
import gpu
import graphics { RenderPass }
import math { pi }
import shading {
  Quad, Rgb, Rgba, Vec2, Vec3, black, cos, mix, rgb, saturate, sin, smoothstep, vec2,
}
import ../body { Body, joint_count }
import ./curve { curve_through }
import ./light { Shot, gloss, matte, rounded, shadow_fall }

const beads_per_link = 10

// `along` counts joints from the head. `forward` is shorter where the body turns toward the viewer.
data Bead { at: Vec3, forward: Vec2, radius: F32, along: F32 }

// `ripeness` runs from 0 to 1 as the worm spends its silk, and turns from ivory to amber.
pub type Caterpillar { beads: gpu.Buffer<Bead>, ripeness: F32, pupa: F32 }

pub fn Caterpillar.of(body: Body) -> Caterpillar {
  last = joint_count - 1
  beads = List.filled_by(last * beads_per_link + 1, index => {
    along = F32(index) / beads_per_link
    k = min(index / beads_per_link, last - 1)
    t = along - F32(k)
    joints = body.joints
    (at, heading) =
      curve_through(joints[max(k - 1, 0)], joints[k], joints[k + 1], joints[min(k + 2, last)], t)
    girth = mix(body.radius(k), body.radius(k + 1), smoothstep(0, 1, t) * 0.5 + t * 0.5)
    Bead { at, forward: -heading.xy(), radius: girth * (0.93 + 0.07 * sin(t * pi)), along }
  })

  Caterpillar { beads: gpu.Buffer.of(beads), ripeness: body.spent, pupa: body.pupa }
}

// Each bead is a ball, and the depths decide which is seen where they overlap.
pub fn Caterpillar.draw(self, edit pass: RenderPass, shot: Shot) {
  pass.draw_indexed(
    gpu.Buffer.of([0, 1, 2, 2, 1, 3]),
    @beads.size,
    graphics.PipelineOptions { cull: :neither, smooth_edges: false },
    (corner, index) => {
      bead = try @beads.items().get(index)
      offset = vec2(F32(corner % 2), F32(corner / 2)) * 2 - vec2(1, 1)
      (shot.camera.project(bead.at.xy() + offset * bead.radius), offset)
    },
    (_, offset, index) => {
      bead = try @beads.items().get(index)
      if offset.length() > 1 { return none }
      normal = rounded(offset)
      depth = 0.5 - (bead.at.z + normal.z * bead.radius) / 100
      color = bead.worm_color(normal, @ripeness).mix(bead.pupa_color(normal), @pupa)
      graphics.Output { color: color.opaque(), depth }
    },
  )
}

pub fn Caterpillar.draw_shadow(self, edit pass: RenderPass) {
  pass.draw_quads(
    @beads,
    :max,
    bead => Quad.square(bead.at.xy() + shadow_fall * 4, bead.radius + 2.5),
    (pixel, _) => black.with_alpha(
      smoothstep(0.5, 0.12, (pixel.uv - vec2(0.5, 0.5)).length()) * 0.85
    ),
  )
}

// The markings are laid out by how far a place is along the body, and how far out to the side.
fn Bead.skin_place(self, normal: Vec3) -> (F32, F32) {
  along = @along - normal.xy().dot(@forward) * @radius / 2.2
  (along, @forward.normalize_or_zero().cross(normal.xy()).abs())
}

// A pupa is a glossy chestnut, with its wings folded over its front half and rings behind.
fn Bead.pupa_color(self, normal: Vec3) -> Rgb {
  (along, side) = @skin_place(normal)
  wing = spot(along - 3.6, side - 0.75, 3.3, 0.62)
  rings = smoothstep(0.3, 1, cos(along * 2 * pi / 1.3)) * smoothstep(3, 5, along) * (1 - wing)
  skin = rgb(0.42, 0.13, 0.02).mix(rgb(0.25, 0.07, 0.012), wing)
    * (1 - rings * 0.55 - wing * (1 - wing) * 2)
  skin * (0.12 + matte(normal)) + rgb(0.4, 0.3, 0.2) * gloss(normal).powi(2)
}

fn Bead.worm_color(self, normal: Vec3, ripeness: F32) -> Rgb {
  (along, side) = @skin_place(normal)
  ivory = rgb(0.86, 0.84, 0.72).mix(rgb(0.8, 0.5, 0.17), ripeness.powi(2))
  crease = smoothstep(0.75, 1, cos(along * 2 * pi)) * smoothstep(1.5, 2.5, along)
  vessel = smoothstep(0.14, 0, side) * smoothstep(3, 5, along)
  var skin = ivory * (1 - crease * 0.2) * (1 - vessel * 0.2)

  // It has false eyes on its hump, crescents on its back, and a breathing hole in each ring.
  skin = skin.mix(rgb(0.09, 0.05, 0.035), spot(along - 1.75, side - 0.42, 0.2, 0.17) * 0.9)
  crescent = spot(along - 4.5, side - 0.3, 0.36, 0.15) - spot(along - 4.5, side - 0.21, 0.3, 0.13)
  skin = skin.mix(rgb(0.2, 0.13, 0.09), saturate(crescent) * 0.85)
  skin = skin.mix(rgb(0.3, 0.22, 0.15), spot(along - 7.5, side - 0.28, 0.16, 0.08) * 0.7)
  hole = spot(along.floor_mod(1) - 0.5, side - 0.8, 0.11, 0.05) * smoothstep(2.8, 3, along)
  skin = skin.mix(rgb(0.04, 0.025, 0.02), hole)
  skin = skin.mix(rgb(0.24, 0.12, 0.045), smoothstep(0.32, 0.2, along))

  // Light that has passed through the skin keeps the shaded side warm.
  skin * (rgb(0.2, 0.13, 0.05) + rgb(0.78, 0.8, 0.82) * matte(normal))
    + rgb(0.1, 0.1, 0.1) * gloss(normal)
}

fn spot(x: F32, y: F32, half_width: F32, half_height: F32) -> F32 {
  smoothstep(1.15, 0.7, vec2(x / half_width, y / half_height).length())
}
