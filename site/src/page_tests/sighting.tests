// Where the table's millimeters are among the window's pixels, for pointing and for reading colors.
import shading { Vec2, direction, vec2 }
import test_tabs { BoundingBox, BrowserTab, TestColor, css, wait }
import ./tab { kept_scene, press_keys }

// All that's drawn over the table.
pub const plates = ".caption, .panel, .hint"

// `center` is the place in the window's middle, and `scale` is the pixels to a millimeter.
pub type Sighting {
  tab: BrowserTab,
  pub readonly window: BoundingBox,
  pub readonly plates: List<BoundingBox>,
  center: Vec2,
  scale: F64,
}

// A view that's known to have `span` millimeters across the window's shorter side.
pub fn Sighting.new(tab: BrowserTab, center: Vec2, span: F64) -> Sighting {
  (window, boxes) = (tab.bounding_box(css("canvas")), tab.bounding_boxes(css(plates)))
  Sighting { tab, window, plates: boxes, center, scale: min(window.width, window.height) / span }
}

pub fn Sighting.usual(tab: BrowserTab) -> Sighting { Sighting.new(tab, vec2(0, 3), 80) }

// The view that the page settles on. It's found by putting the worm down twice and undoing that,
// which leaves the view where it is.
pub fn Sighting.measured(tab: BrowserTab) -> Sighting {
  wait(3s)
  usual = Sighting.usual(tab)
  (across, down) = (usual.window.width, usual.window.height)
  (left, right, row) = ((across * 0.6).round(), (across * 0.95).round(), (down * 0.55).round())
  places = [left, right].map(column => {
    tab.point_at(css("canvas"), column, row)
    click(tab)
    kept_scene(tab).worm else panic("it has been put down")
  })

  press_keys(tab, "ctrl+z ctrl+z")
  scale = (right - left) / F64(places[1].x - places[0].x)
  to_middle = vec2(F32((across / 2 - left) / scale), F32((down / 2 - row) / scale))
  Sighting { ..usual, center: places[0] + to_middle, scale }
}

pub fn Sighting.pixel_of(self, x: F64, y: F64) -> (F64, F64) {
  (@window.width / 2 + (x - @center.x) * @scale, @window.height / 2 + (y - @center.y) * @scale)
}

// Whether it's the usual view, to a tenth of a pixel.
pub fn Sighting.is_usual(self) -> Bool {
  (across, down) = @pixel_of(0, 3)
  (@scale * 80).is_near(min(@window.width, @window.height), 0.1)
    and (across - @window.width / 2).hypot(down - @window.height / 2) < 0.1
}

// Whether the rectangle with these opposite corners is in the window, and clear of the controls.
pub fn Sighting.shows(self, first: Vec2, last: Vec2) -> Bool {
  ((x, y), (right, bottom)) = (@pixel_of(first.x, first.y), @pixel_of(last.x, last.y))
  box = BoundingBox { x, y, width: right - x + 0.01, height: bottom - y + 0.01 }
  is_inside(box, @window) and not @plates.any(plate => plate.overlaps(box))
}

pub fn is_inside(inner: BoundingBox, outer: BoundingBox) -> Bool {
  outer.x <= inner.x + 0.1
    and inner.x + inner.width <= outer.x + outer.width + 0.1
    and outer.y <= inner.y + 0.1
    and inner.y + inner.height <= outer.y + outer.height + 0.1
}

// The color at a place, which has to be in the window.
pub fn Sighting.color(self, x: F64, y: F64) -> TestColor {
  (across, down) = @pixel_of(x, y)
  expect 0 < across < @window.width and 0 < down < @window.height
  @tab.color_at(css("canvas"), across, down)
}

pub fn Sighting.ring(self, center: Vec2, radius: F32) -> List<TestColor> {
  List
    .filled_by(24, k => center + direction(F32(k) * 0.2618) * radius)
    .map(place => @color(place.x, place.y))
}

pub fn Sighting.line(self, from: Vec2, to: Vec2, count: Size) -> List<TestColor> {
  List
    .filled_by(count, k => from.mix(to, F32(k) / F32(count)))
    .map(place => @color(place.x, place.y))
}

// Presses and lets go, wherever the pointer is.
pub fn click(tab: BrowserTab) {
  tab.pointer_down()
  tab.pointer_up()
}

// A tap or a click on whatever is at a pixel of the window.
pub fn tap_at(tab: BrowserTab, x: F64, y: F64, has_touch: Bool) {
  if has_touch {
    tab.finger_down(css("body"), x, y)
    tab.finger_up()
  } else {
    tab.point_at(css("body"), x, y)
    click(tab)
  }

  wait(200ms)
}

// The rest go by where a place is in the usual view, even if the table has been moved since.
pub fn color_at_mm(tab: BrowserTab, x: F64, y: F64) -> TestColor { Sighting.usual(tab).color(x, y) }

// Colors at 35 places, which cover a rectangle of 24 by 16 mm.
pub fn colors_around(tab: BrowserTab, x: F64, y: F64) -> List<TestColor> {
  usual = Sighting.usual(tab)
  List.filled_by(35, k => usual.color(x + F64(k % 7 - 3) * 4, y + F64(k / 7 - 2) * 4))
}

pub fn point_at_mm(tab: BrowserTab, x: F64, y: F64) {
  (across, down) = Sighting.usual(tab).pixel_of(x, y)
  tab.point_at(css("canvas"), across, down)
}

// With one place, it's a click.
pub fn drag(tab: BrowserTab, places: [(F64, F64)]) {
  for k, (x, y) in places {
    point_at_mm(tab, x, y)
    if k == 0 { tab.pointer_down() }
  }

  tab.pointer_up()
  wait(300ms)
}
