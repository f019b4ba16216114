// Puts a frame together, from the cloth upward.
import browser
import graphics { Frame }
import shading { black, transparent, vec2 }
import ../lens { Lens }
import ../support { Support }
import ./cloth { cloth_color }
import ./light { Shot }
import ./props { Props }

pub type Painter { props: Props }

pub fn Painter.new(supports: [Support]) -> Painter { Painter { props: Props.new(supports) } }

pub fn Painter.draw(self, canvas: HTMLCanvasElement, lens: Lens) {
  var frame = Frame.new(canvas)
  camera = lens.camera(vec2(F32(frame.width), F32(frame.height)))
  shot = Shot { camera, pixel: camera.size.y / F32(frame.height) }
  shadows = frame.render_to_texture(320, 240, transparent, (edit pass) => {
    pass.camera = camera
    @props.draw_shadows(edit pass)
  })

  frame.render_to_screen(black, (edit pass) => {
    pass.camera = camera
    pass.fill(pixel => cloth_color(pixel.position_2d(), shot))
    @props.draw_floors(edit pass, shot)
    pass.fill_with_alpha(
      :alpha,
      pixel => black.with_alpha(pixel.sample(shadows, pixel.uv).a * 0.75),
    )
    @props.draw(edit pass, shot)
  })
}
