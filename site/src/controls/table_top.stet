// The canvas, which turns what the pointer does into places on the table.
import browser
import shading { Vec2, vec2 }
import extra/gestures
import ../lens { Lens }
import ../studio

pub var canvas: HTMLCanvasElement? = none
var pointers = gestures.Pointers.new()

fn place_of(event: PointerEvent) -> Vec2 {
  Lens {}.place_at(vec2(F32(event.x), F32(event.y)), vec2(F32(event.width), F32(event.height)))
}

fn press(event: PointerEvent) {
  if event.button != 0 { return }
  @pointers.press(event)
  studio.press(place_of(event))
}

fn move(event: PointerEvent) {
  if @pointers.move(event) is not none { studio.drag(place_of(event)) }
  studio.hover(place_of(event))
}

fn lift(event: PointerEvent) {
  if @pointers.count() == 0 { return }
  if @pointers.lift(event) {
    studio.cancel()
    studio.put_worm(place_of(event))
  } else {
    studio.release(place_of(event))
  }
}

pub view TableTop() {
  <canvas
    role="img"
    aria-label="A silkworm spinning among the twigs and boxes on a table"
    class="tool-{studio.tool.name}"
    on.mount={@canvas = element}
    on.pointerdown={press(event)}
    on.pointermove={move(event)}
    on.pointerup={lift(event)}
    on.pointercancel={
      @pointers.cancel(event)
      studio.cancel()
    }
    on.pointerleave={if @pointers.count() == 0 { studio.cancel() }}
  ></canvas>
}
