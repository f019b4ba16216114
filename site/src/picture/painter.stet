// Puts a frame together, from the cloth upward.
import browser
import graphics { Frame, RenderPass, Sampler, Texture }
import shading { Rgb, Vec3, black, exp, random, transparent, vec2, white }
import ../body { Body }
import ../lens { Lens }
import ../support { Support }
import ../world { World }
import ../worm/survey { Prospect }
import ./caterpillar { Caterpillar }
import ./cloth { cloth_color }
import ./cocoon { Cocoon }
import ./guides { draw_guides }
import ./light { Shot }
import ./props { Props }
import ./silk { Tint, golden, sums_of, wet_shine }
import ./strands { Strands }

// All that's in a frame apart from the silk.
pub data Sight { lens: Lens, supports: List<Support>, body: Body?, prospect: Prospect? }

// A painter keeps one world's thread on the GPU, so a new world needs a new painter.
pub type Painter { props: Props, strands: Strands }

pub fn Painter.new() -> Painter { Painter { props: Props.new([]), strands: Strands.new() } }

pub fn Painter.draw(edit self, canvas: HTMLCanvasElement, sight: Sight, world: World?) {
  if @props.supports != sight.supports { @props = Props.new(sight.supports) }
  if world is some(shown) {
    @strands.wind(shown.worm.thread, shown.worm.spinner?.first_bend else Int.max_value())
  }

  var frame = Frame.new(canvas)
  camera = sight.lens.camera(vec2(F32(frame.width), F32(frame.height)))
  shot = Shot { camera, pixel: camera.size.y / F32(frame.height) }
  caterpillar = sight.body.map(Caterpillar.of)
  sums = blurrable_picture(edit frame, (edit pass) => {
    if world is some(shown) { @add_up_silk(edit pass, shot, shown) }
  })

  worm = blurrable_picture(edit frame, (edit pass) => {
    if caterpillar is some(body) { body.draw(edit pass, shot) }
  })

  cocoon = Cocoon { sums, worm, shot, tint: golden }
  ambience = @ambience(edit frame, cocoon, caterpillar)
  table = @table(edit frame, shot, ambience)
  frame.render_to_screen(black, (edit pass) => {
    pass.camera = camera
    pass.fill(pixel => {
      (glow, silk) = (pixel.sample(ambience, pixel.uv).rgb(), cocoon.color(pixel.uv))
      lit = lit_by(glow, pixel.sample(table, pixel.uv).rgb())
      developed(silk.rgb() + lit * (1 - silk.a), pixel.column() *% 7919 +% pixel.row())
    })

    if world is some(shown) { @draw_wet_silk(edit pass, shot, shown, cocoon.tint) }
    if sight.prospect is some(prospect) { draw_guides(edit pass, shot, prospect) }
  })
}

inline fn blurrable_picture(edit frame: Frame, draw: fn(edit RenderPass)) -> Texture {
  sampler = Sampler { repeats: false, srgb: false }
  frame.render_to_texture(frame.width, frame.height, transparent, draw, sampler: sampler)
}

fn Painter.add_up_silk(self, edit pass: RenderPass, shot: Shot, world: World) {
  center = Vec3.of(world.worm.site.center(), 0)
  curve: F32 = if world.worm.site is :oval(_) { 1 } else { 0 }
  @strands.draw(edit pass, shot, 0, world.progress(), fiber => sums_of(fiber, center, curve))
}

// A small picture, with the silk's glow in its colors and the shadows in its alpha.
fn Painter.ambience(self, edit frame: Frame, cocoon: Cocoon, caterpillar: Caterpillar?) -> Texture {
  frame.render_to_texture(320, 240, transparent, (edit pass) => {
    pass.camera = cocoon.shot.camera
    pass.fill_with_alpha(:replace, pixel => cocoon.glow(pixel.uv).with_alpha(0))
    @props.draw_shadows(edit pass)
    if caterpillar is some(body) { body.draw_shadow(edit pass) }
  })
}

// All that's under the silk.
fn Painter.table(self, edit frame: Frame, shot: Shot, ambience: Texture) -> Texture {
  frame.render_to_texture(frame.width, frame.height, transparent, (edit pass) => {
    pass.camera = shot.camera
    pass.fill(pixel => cloth_color(pixel.position_2d(), shot))
    @props.draw_floors(edit pass, shot)
    pass.fill_with_alpha(:alpha, pixel => black.with_alpha(ambience.sample(pixel.uv).a * 0.75))
    @props.draw(edit pass, shot)
  })
}

fn Painter.draw_wet_silk(self, edit pass: RenderPass, shot: Shot, world: World, tint: Tint) {
  if world.is_finished() { return }
  (trail, tip) = (60, world.progress())
  from = tip.to_int_clamped() - trail
  @strands.draw(edit pass, shot, from, tip, fiber => wet_shine(fiber, F32(trail), tint))
}

// The glow takes the place of some of the lamp's light. If it were only added, amber on indigo
// would come out mauve.
fn lit_by(glow: Rgb, surface: Rgb) -> Rgb {
  surface * (white * exp((glow.r + glow.g + glow.b) * -3) + glow * 7) + glow * 0.2
}

// Bright colors fade gently toward white, and a little grain keeps dark ones from forming bands.
fn developed(color: Rgb, seed: Int) -> Rgb {
  softened = color.map(c => if c < 0.6 { c } else { 1 - 0.4 * exp((0.6 - c) / 0.4) })
  softened * (0.98 + random(seed) * 0.04)
}
