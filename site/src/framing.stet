// The room that the controls leave, and how to look at something in it.
import shading { Vec2, vec2 }
import ./lens { Lens }

// A rectangle, from its top left corner to its bottom right.
pub data Area { first: Vec2, last: Vec2 }

fn Area.joined(self, other: Area) -> Area {
  Area { first: @first.min(other.first), last: @last.max(other.last) }
}

pub fn Area.holds(self, other: Area) -> Bool { @joined(other) == self }

fn Area.middle(self) -> Vec2 { @first.mix(@last, 0.5) }

// Where the controls are, in pixels.
pub data Controls { window: Vec2, caption: Area, toolbar: Area, hints: Area, dock: Area }

pub fn Controls.areas(self) -> List<Area> { [@caption, @toolbar, @hints, @dock] }

// All the room that they've taken in this window, so the view doesn't sway as their words change.
pub fn Controls.joined(self, earlier: Controls) -> Controls {
  if earlier.window != @window { return self }
  Controls {
    window: @window,
    caption: @caption.joined(earlier.caption),
    toolbar: @toolbar.joined(earlier.toolbar),
    hints: @hints.joined(earlier.hints),
    dock: @dock.joined(earlier.dock),
  }
}

// The view that has a part of the table in the room that the controls leave. That's below the
// caption and the toolbar, unless the window is so low that there's far more beside them.
pub fn Controls.lens_on(self, part: Area) -> Lens {
  below = @room_right_of(0)
  room = [@room_right_of(@caption.last.x), @room_right_of(@toolbar.last.x)]
      .filter(beside => @scale_for(part, beside) > @scale_for(part, below) * 1.3)
      .max_by(beside => @scale_for(part, beside))
    else below
  scale = @scale_for(part, room)
  Lens {
    center: part.middle() + (@window / 2 - room.middle()) / scale,
    span: @shorter_side() / scale,
  }
}

fn Controls.room_right_of(self, left: F32) -> Area {
  top = [@caption, @toolbar].filter(each => each.last.x > left).map(each => each.last.y).max()
  bottom = [@hints, @dock].filter(each => each.last.x > left).map(each => each.first.y).min()
  Area { first: vec2(left, top else 0), last: vec2(@window.x, bottom else @window.y) }
}

// The most pixels to a millimeter that fit a part of the table in a room. It's never closer than
// the usual view, and a window with no room at all still gets a picture.
fn Controls.scale_for(self, part: Area, room: Area) -> F32 {
  fit = (room.last - room.first - 12) / (part.last - part.first)
  min(max(min(fit.x, fit.y), 0.5), @shorter_side() / Lens {}.span)
}

fn Controls.shorter_side(self) -> F32 { max(min(@window.x, @window.y), 1) }
