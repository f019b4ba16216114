// Puts a frame together, from the cloth upward.
import browser
import graphics { Frame, RenderPass, Sampler, Texture }
import math { tau }
import shading {
  Rgb, Rgba, Vec2, Vec3, black, direction, exp, rgb, smoothstep, tanh, transparent, vec2,
}
import ../lens { Lens }
import ../support { Support }
import ../world { World }
import ./caterpillar { Caterpillar }
import ./cloth { cloth_color }
import ./light { Shot }
import ./props { Props }
import ./silk { Tint, glow, golden, layer_color, sums_of, wet_shine }
import ./strands { Strands }

pub type Painter { props: Props, strands: Strands = Strands.new() }

pub fn Painter.new(supports: [Support]) -> Painter { Painter { props: Props.new(supports) } }

const blurrable = Sampler { repeats: false, srgb: false }

pub fn Painter.draw(edit self, canvas: HTMLCanvasElement, lens: Lens, world: World?) {
  if world is some(shown) {
    @strands.wind(shown.worm.thread, shown.worm.spinner?.first_bend else Int.max_value())
  }

  var frame = Frame.new(canvas)
  camera = lens.camera(vec2(F32(frame.width), F32(frame.height)))
  shot = Shot { camera, pixel: camera.size.y / F32(frame.height) }
  tint = golden
  sums = frame.render_to_texture(
    frame.width,
    frame.height,
    transparent,
    sampler: blurrable,
    (edit pass) => {
      if world is some(shown) { @add_up_silk(edit pass, shot, shown) }
    },
  )

  caterpillar = world.map(shown => Caterpillar.of(shown.body))
  worm = frame.render_to_texture(
    frame.width,
    frame.height,
    transparent,
    sampler: blurrable,
    (edit pass) => {
      if caterpillar is some(body) { body.draw(edit pass, shot) }
    },
  )

  // This small picture has the silk's glow in its colors, and the shadows in its alpha.
  ambience = frame.render_to_texture(320, 240, transparent, (edit pass) => {
    pass.camera = camera
    pass.fill_with_alpha(
      :replace,
      pixel => glow(silk_around(sums, pixel.uv, shot), tint).with_alpha(0),
    )
    @props.draw_shadows(edit pass)
    if caterpillar is some(body) { body.draw_shadow(edit pass) }
  })

  frame.render_to_screen(black, (edit pass) => {
    pass.camera = camera
    pass.fill(pixel => cloth_color(pixel.position_2d(), shot))
    @props.draw_floors(edit pass, shot)
    pass.fill_with_alpha(
      :alpha,
      pixel => black.with_alpha(pixel.sample(ambience, pixel.uv).a * 0.75),
    )
    @props.draw(edit pass, shot)
    pass.fill_with_alpha(:premultiplied, pixel => {
      cocoon_color(sums, worm, pixel.uv, shot, tint)
        + pixel.sample(ambience, pixel.uv).rgb().with_alpha(0)
    })

    if world is some(shown) {
      to = shown.progress()
      @strands.draw(
        edit pass,
        shot,
        to.to_int_clamped() - 60,
        to,
        fiber => wet_shine(fiber, 60, tint),
      )
    }
  })
}

fn Painter.add_up_silk(self, edit pass: RenderPass, shot: Shot, world: World) {
  center = Vec3.of(world.worm.site.center(), 0)
  curve: F32 = if world.worm.site is :oval(_) { 1 } else { 0 }
  @strands.draw(edit pass, shot, 0, world.progress(), fiber => sums_of(fiber, center, curve))
}

// The amount of silk within a couple of centimeters, with what's nearer counting for more.
fn silk_around(sums: Texture, uv: Vec2, shot: Shot) -> F32 {
  var total: F32 = 0
  for k in 0..32 {
    radius = ((F32(k) + 0.5) / 32).pow(1.3) * 22
    there = sums.sample(
      uv + direction(F32(k) * 2.4) * radius / shot.camera.size,
      shot.blur(1.5 + radius * 0.4),
    )
    total += tanh((there.r + there.g) / 14) * 14 / 32
  }

  total
}

fn cocoon_color(sums: Texture, worm: Texture, uv: Vec2, shot: Shot, tint: Tint) -> Rgba {
  (here, nearby) = (sums.sample(uv), sums.sample(uv, shot.blur(0.9)))
  back = layer_color(here.r, here.b, nearby.r, tint)
  front = layer_color(here.g, here.a, nearby.g, tint)

  // The thicker the wall, the more the worm is only a shadow on it.
  body = smoothed(worm, uv, shot, nearby.g * 0.22)
  inside = body + back * (1 - body.a)
  shade = rgb(1, 1, 1).mix(tint.deep * 0.55, body.a * smoothstep(0.3, 2.5, nearby.g) * 0.75)
  silk = (front + inside * (1 - front.a)) * shade.opaque()
  silk.rgb().map(soften).with_alpha(silk.a)
}

// A picture that's blurred by about this many millimeters, and by half a pixel at the least.
fn smoothed(picture: Texture, uv: Vec2, shot: Shot, blur: F32) -> Rgba {
  radius = max(blur, shot.pixel * 0.62)
  var total = transparent
  for k in 0..6 {
    total += picture.sample(
      uv + direction(F32(k) * tau / 6) * radius / shot.camera.size,
      shot.blur(radius),
    )
  }

  total / 6
}

// Lets bright colors fade gently toward white, instead of being cut off.
fn soften(amount: F32) -> F32 {
  if amount < 0.6 { amount } else { 1 - 0.4 * exp((0.6 - amount) / 0.4) }
}
