// The canvas, which turns what the pointer does into places on the table.
import browser
import shading { Vec2, vec2 }
import extra/gestures
import ../studio
import ../viewer
import ./mark
import ./pointing { Pointer }

pub var canvas: HTMLCanvasElement? = none
var pointers = gestures.Pointers.new()

// Whether a second finger has come down since the first, which makes it a pinch and not a stroke.
var is_pinching = false

pub var has_focus = false
pub live is_held = @pointers.count() > 0

// However a gesture ends, nothing is left of it, and the supports on show are the worm's, unless
// one is being drawn at the mark. The mark and a pointer are never at work together.
tested claim if @pointers.count() == 0 {
  not @is_pinching and (mark.is_shown or studio.supports == studio.scene.supports)
}

tested claim if mark.is_shown { @pointers.count() == 0 }

fn window_of(event: PointerEvent) -> Vec2 { vec2(F32(event.width), F32(event.height)) }

fn point_of(event: PointerEvent) -> Vec2 { vec2(F32(event.x), F32(event.y)) }

fn place_of(event: PointerEvent) -> Vec2 { viewer.lens.place_at(point_of(event), window_of(event)) }

// A pointer that's down is still heard when it's over the controls, or outside the window.
fn is_in_the_open(event: PointerEvent) -> Bool {
  browser.document.element_from_point(event.client_x, event.client_y)?.matches("canvas") else false
}

// A stroke that's under way stays a stroke, whichever tool is chosen meanwhile.
fn is_looking() -> Bool {
  @is_pinching or studio.tool == :move and not studio.is_drawing
}

fn follow(event: PointerEvent, is_dragging: Bool = false) {
  if @is_pinching or not is_in_the_open(event) { return pointing.lift() }
  pointing.follow(Pointer { point: point_of(event), window: window_of(event), is_dragging })
}

fn press(event: PointerEvent) {
  if event.button != 0 { return }
  mark.hide()
  @pointers.press(event)
  @is_pinching = @pointers.count() > 1
  if @is_pinching { studio.cancel() } else { studio.press(place_of(event)) }
  follow(event)
}

fn move(event: PointerEvent) {
  // A nudge of the mouse doesn't lose what the keys are drawing.
  if mark.is_shown and studio.is_drawing { return follow(event) }
  mark.hide()
  moved = @pointers.move(event)
  if moved is some(motion) {
    if is_looking() { move_lens(motion, event) } else { studio.drag(place_of(event)) }
  }

  follow(event, is_dragging: moved is not none)
}

fn move_lens(motion: gestures.Motion, event: PointerEvent) {
  to = vec2(F32(motion.x), F32(motion.y))
  viewer.drag(to - vec2(F32(motion.dx), F32(motion.dy)), to, F32(motion.scale), window_of(event))
}

fn lift(event: PointerEvent) {
  if @pointers.count() == 0 { return }
  (is_tap, was_looking) = (@pointers.lift(event), is_looking())
  if @pointers.count() == 0 { @is_pinching = false }
  if not was_looking { finish(event, is_tap) }
  follow(event)
}

fn finish(event: PointerEvent, is_tap: Bool) {
  if is_tap and not is_in_the_open(event) {
    studio.cancel()
  } else if is_tap and studio.tool == :erase {
    pointing.erase()
    studio.cancel()
  } else if is_tap {
    studio.cancel()
    studio.put_worm(place_of(event))
  } else {
    studio.release(place_of(event))
  }
}

fn interrupt(event: PointerEvent) {
  @pointers.cancel(event)
  if @pointers.count() == 0 { @is_pinching = false }
  studio.cancel()
  pointing.lift()
}

pub view TableTop() {
  <canvas
    id={mark.table_id}
    tabindex="0"
    role="application"
    aria-label="A silkworm spinning among the twigs and boxes on a table"
    class="tool-{studio.tool.name}"
    on.mount={@canvas = element}
    on.pointerdown={press(event)}
    on.pointermove={move(event)}
    on.pointerup={lift(event)}
    on.pointercancel={interrupt(event)}
    on.wheel.prevent={move_lens(gestures.wheel(event, always_zooms: true), event)}
    on.pointerleave={pointing.lift()}
    on.focus={@has_focus = true}
    on.blur={
      @has_focus = false
      mark.hide()
    }
    on.keyup={if event.key == "Tab" and not @is_held { mark.show() }}
  ></canvas>
}
