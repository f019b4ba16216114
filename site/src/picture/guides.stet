// Chalk lines that show how far a worm could reach from a place, and the oval that it would spin.
import gpu
import graphics { RenderPass }
import math { tau }
import shading { Quad, Vec2, Vec3, direction, rgb, smoothstep }
import ../worm/survey { Prospect, reach_mm }
import ./light { Shot }

data Dash { from: Vec2, to: Vec2, strength: F32 }

pub fn draw_guides(edit pass: RenderPass, shot: Shot, prospect: Prospect) {
  center = prospect.site?.center() else prospect.put
  var dashes = dashed(120, 0.4, toward => center + toward * reach_mm)
  if prospect.site is some(:oval(shell)) {
    dashes.extend(
      dashed(56, 0.9, toward => shell.settle(shell.center + Vec3.of(toward, 0), 0).xy())
    )
  }

  width = max(shot.pixel * 1.3, 0.14)
  pass.draw_quads(
    gpu.Buffer.of(dashes),
    :alpha,
    dash => Quad.stroke(dash.from, dash.to, width),
    (pixel, dash) => rgb(0.6, 0.8, 1)
      .with_alpha(smoothstep(0.5, 0.1, (pixel.uv.y - 0.5).abs()) * dash.strength),
  )
}

// Dashes around a closed curve, which gives a place for each direction.
fn dashed(count: Size, strength: F32, curve: fn(Vec2) -> Vec2) -> List<Dash> {
  List.filled_by(count, k => Dash {
    from: curve(direction(F32(k) / F32(count) * tau)),
    to: curve(direction((F32(k) + 0.45) / F32(count) * tau)),
    strength,
  })
}
