// Puts a frame together, from the cloth upward.
import browser
import graphics { Frame, RenderPass, Sampler, Texture }
import shading { Rgb, Vec3, black, exp, random, transparent, vec2, white }
import ../body { Body }
import ../breed { Tint }
import ../lens { Lens }
import ../support { Support }
import ../world { World }
import ../worm/survey { Prospect }
import ./caterpillar { Caterpillar }
import ./cloth { cloth_color }
import ./cocoon { Cocoon }
import ./guides { draw_guides }
import ./light { Shot }
import ./props { Props }
import ./ribbon { Ribbon }
import ./silk { sums_of, wet_shine }
import ./wall_map { WallMap, dyed }
import ./winding { Winding }

// All that's in a frame apart from the silk. `opened` fades the near wall out, and `mapped` fades
// the map of the wall in. `faded` fades the supports back. `trail` is how many bends of the thread
// are still wet. `turned` and `lingering` are for the Winding.
pub data Sight {
  lens: Lens,
  tint: Tint,
  opened: F32,
  mapped: F32,
  faded: F32,
  trail: F32,
  turned: F32,
  lingering: F32,
  supports: List<Support>,
  highlighted: Support?,
  body: Body?,
  prospect: Prospect?,
}

// A painter keeps one world's thread on the GPU, so a new world needs a new painter.
pub type Painter { props: Props, highlighted: Props, ribbon: Ribbon }

pub fn Painter.new() -> Painter {
  Painter { props: Props.new([]), highlighted: Props.new([]), ribbon: Ribbon.new() }
}

pub fn Painter.draw(edit self, canvas: HTMLCanvasElement, sight: Sight, world: World?) {
  @prepare(sight, world)
  var frame = Frame.new(canvas)
  camera = sight.lens.camera(vec2(F32(frame.width), F32(frame.height)))
  shot = Shot { camera, pixel: camera.size.y / F32(frame.height) }
  caterpillar = sight.body.map(Caterpillar.of)
  wall_map = if world is some(shown) and sight.mapped > 0 {
    WallMap.of(shown, sight.mapped)
  } else {
    none
  }

  winding = if world is some(shown) {
    Winding.of(shown, sight.turned, sight.lingering)
  } else {
    none
  }

  sums = blurrable_picture(edit frame, (edit pass) => {
    if world is some(shown) { @add_up_silk(edit pass, shot, shown) }
  })

  worm = blurrable_picture(edit frame, (edit pass) => {
    if caterpillar is some(body) { body.draw(edit pass, shot) }
  })

  dye = small_picture(edit frame, shot, (edit pass) => {
    if wall_map is some(map) { map.draw_dye(edit pass) }
  })

  cocoon = Cocoon { sums, worm, shot, tint: sight.tint, opened: sight.opened }
  ambience = @ambience(edit frame, cocoon, caterpillar)
  table = @table(edit frame, shot, ambience, sight, winding)
  mapped = sight.mapped
  frame.render_to_screen(black, (edit pass) => {
    pass.camera = camera
    pass.fill(pixel => {
      (uv, silk) = (pixel.uv, cocoon.color(pixel.uv))
      color = silk.rgb() + lit_by(ambience.sample(uv).rgb(), table.sample(uv).rgb()) * (1 - silk.a)
      developed(dyed(color, dye.sample(uv), mapped), pixel.column() *% 7919 +% pixel.row())
    })

    if world is some(shown) { @draw_wet_silk(edit pass, cocoon, shown, sight.trail) }

    // It's over the silk, which could hide it, and under Wall's marks, which say if it's to blame.
    @highlighted.draw_highlighted(edit pass, shot)
    if wall_map is some(map) {
      map.draw_markers(edit pass, shot)
      map.draw_pressed(edit pass, shot)
    }

    if winding is some(parts) { parts.draw_strands(edit pass, shot, sight.tint) }
    if sight.prospect is some(prospect) { draw_guides(edit pass, shot, prospect) }
  })
}

// Sends the GPU whatever has changed since the last frame.
fn Painter.prepare(edit self, sight: Sight, world: World?) {
  if @props.supports != sight.supports { @props = Props.new(sight.supports) }
  highlighted: List<Support> = if sight.highlighted is some(support) { [support] } else { [] }
  if @highlighted.supports != highlighted { @highlighted = Props.new(highlighted) }
  if world is some(shown) { @ribbon.send(shown.worm.thread, shown.worm.scaffold_end) }
}

inline fn small_picture(edit frame: Frame, shot: Shot, draw: fn(edit RenderPass)) -> Texture {
  frame.render_to_texture(320, 240, transparent, (edit pass) => {
    pass.camera = shot.camera
    draw(edit pass)
  })
}

inline fn blurrable_picture(edit frame: Frame, draw: fn(edit RenderPass)) -> Texture {
  sampler = Sampler { repeats: false, srgb: false }
  frame.render_to_texture(frame.width, frame.height, transparent, draw, sampler: sampler)
}

fn Painter.add_up_silk(self, edit pass: RenderPass, shot: Shot, world: World) {
  center = Vec3.of(world.worm.site.center(), 0)
  curve: F32 = if world.worm.site is :oval(_) { 1 } else { 0 }
  @ribbon.draw(
    edit pass,
    shot,
    world.bends_off(),
    world.progress(),
    fiber => sums_of(fiber, center, curve),
  )
}

// This has the silk's glow in its colors, and the shadows in its alpha.
fn Painter.ambience(self, edit frame: Frame, cocoon: Cocoon, caterpillar: Caterpillar?) -> Texture {
  small_picture(edit frame, cocoon.shot, (edit pass) => {
    pass.fill_with_alpha(:replace, pixel => cocoon.glow(pixel.uv).with_alpha(0))
    @props.draw_shadows(edit pass)
    if caterpillar is some(body) { body.draw_shadow(edit pass) }
  })
}

// All that's under the silk.
fn Painter.table(
  self,
  edit frame: Frame,
  shot: Shot,
  ambience: Texture,
  sight: Sight,
  winding: Winding?,
) -> Texture {
  frame.render_to_texture(frame.width, frame.height, transparent, (edit pass) => {
    pass.camera = shot.camera
    pass.fill(pixel => cloth_color(pixel.position_2d(), shot))
    @props.draw_floors(edit pass, shot)
    pass.fill_with_alpha(:alpha, pixel => black.with_alpha(ambience.sample(pixel.uv).a * 0.75))
    @props.draw(edit pass, shot)

    // The map dims everything, and the supports have to show beside its marks.
    faded = sight.faded * (0.8 - sight.mapped * 0.35)
    if faded > 0 {
      pass.fill_with_alpha(
        :alpha,
        pixel => cloth_color(pixel.position_2d(), shot).with_alpha(faded),
      )
    }

    if winding is some(parts) { parts.draw_reel_and_heap(edit pass, shot, sight.tint) }
  })
}

fn Painter.draw_wet_silk(self, edit pass: RenderPass, cocoon: Cocoon, world: World, trail: F32) {
  if world.is_finished() { return }
  tip = world.progress()
  @ribbon.draw(edit pass, cocoon.shot, (tip - trail).floor(), tip, fiber => {
    wet_shine(fiber, trail, cocoon.tint) * (1 - cocoon.hides(fiber.at))
  })
}

// The glow takes the place of some of the lamp's light. If it were only added, amber on indigo
// would come out mauve.
fn lit_by(glow: Rgb, surface: Rgb) -> Rgb {
  surface * (white * exp((glow.r + glow.g + glow.b) * -3) + glow * 7) + glow * 0.2
}

// Bright colors fade gently toward white, and a little grain keeps dark ones from forming bands.
fn developed(color: Rgb, seed: Int) -> Rgb {
  softened = color.map(c => if c < 0.6 { c } else { 1 - 0.4 * exp((0.6 - c) / 0.4) })
  softened * (0.98 + random(seed) * 0.04)
}
