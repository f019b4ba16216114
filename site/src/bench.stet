// Where the reel and the heap of waste stand beside a cocoon, and how large they are. Places are in
// millimeters from the cocoon's center.
import shading { Vec2, vec2 }
import ./lens { Lens }
import ./rules/reeling { reelable }
import ./rules/thread { Silk }

pub const reel_place: Vec2 = vec2(41, -13)
pub const heap_place: Vec2 = vec2(39, 17)

// The silk is wound on six pegs, which are part of the way along the reel's arms.
pub const arm_length: F32 = 13.5
pub const peg_radius: F32 = 7

pub fn skein_thickness(reeled: Silk) -> F32 { 5.6 * (F32(reeled) / F32(reelable)).pow(0.7) }

pub fn heap_radius(waste: F32) -> F32 { 2.5 + 12.5 * (waste / F32(reelable)).sqrt() }

// This rectangle holds the largest cocoon, the reel and the largest heap.
const top_left: Vec2 = vec2(-22, -28)
const bottom_right: Vec2 = vec2(56, 33)

// Where the controls are, in pixels. `caption` and `toolbar` are the bottom right corners of those,
// and `footer` is the top of the hints.
pub data Controls { window: Vec2, caption: Vec2, toolbar: Vec2, footer: F32 }

// All the room that they've taken in this window, so the view doesn't sway as their words change.
pub fn Controls.joined(self, earlier: Controls) -> Controls {
  if earlier.window != @window { return self }
  Controls {
    window: @window,
    caption: @caption.max(earlier.caption),
    toolbar: @toolbar.max(earlier.toolbar),
    footer: min(@footer, earlier.footer),
  }
}

// The view that has a cocoon, its reel and its heap in the room that the controls leave. That's
// below the caption and the toolbar, unless the window is so low that there's far more beside them.
pub fn Controls.lens_on(self, cocoon: Vec2) -> Lens {
  below = vec2(0, max(@caption.y, @toolbar.y))
  beside = [vec2(@caption.x, @toolbar.y), vec2(@toolbar.x, @caption.y)]
  corner = beside
      .filter(each => @scale_from(each) > @scale_from(below) * 1.3)
      .max_by(each => @scale_from(each))
    else below
  (scale, middle) = (@scale_from(corner), corner.mix(vec2(@window.x, @footer), 0.5))
  Lens {
    center: cocoon + top_left.mix(bottom_right, 0.5) + (@window / 2 - middle) / scale,
    span: @shorter_side() / scale,
  }
}

// The most pixels to a millimeter that fit the room whose top left corner is here. It's never
// closer than the usual view, and a window with no room at all still gets a picture.
fn Controls.scale_from(self, corner: Vec2) -> F32 {
  fit = (vec2(@window.x, @footer) - corner - 12) / (bottom_right - top_left)
  min(max(min(fit.x, fit.y), 0.5), @shorter_side() / Lens {}.span)
}

fn Controls.shorter_side(self) -> F32 { max(min(@window.x, @window.y), 1) }
