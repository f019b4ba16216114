import test_tabs { BrowserTab, TestColor, css, open_blank_tab, open_tab, wait }

with test_tabs

const width = 640
const height = 480

// The software GPU is slow, so it only draws when a test is about to look.
fn open_table() -> BrowserTab {
  tab = open_blank_tab()
  tab.add_gpu()
  tab.resize(width, height)
  tab.set_frame_rate(10)
  tab.visit("/")
  tab.set_gpu_drawing(false)
  wait(200ms)
  tab
}

fn draw(tab: BrowserTab) {
  tab.set_gpu_drawing(true)
  wait(300ms)
  tab.set_gpu_drawing(false)
}

// At first the window shows 6 pixels to the millimeter, and (0, 3) mm is in its middle.
fn pixel_of(x: F64, y: F64) -> (F64, F64) { (320 + x * 6, 240 + (y - 3) * 6) }

fn color_at_mm(tab: BrowserTab, x: F64, y: F64) -> TestColor {
  (across, down) = pixel_of(x, y)
  tab.color_at(css("canvas"), across, down)
}

fn is_cloth(color: TestColor) -> Bool { color.b > color.r + 10 and color.b < 90 }
fn is_brown(color: TestColor) -> Bool { color.r > color.g > color.b and 50 < color.r < 200 }
fn is_green(color: TestColor) -> Bool { color.g > color.r and color.g > color.b + 10 }

fn is_ivory(color: TestColor) -> Bool { color.r > 170 and color.g > 160 and color.b > 130 }

// Colors at 35 places, which cover a rectangle of 24 by 16 mm.
fn colors_around(tab: BrowserTab, x: F64, y: F64) -> List<TestColor> {
  List.filled_by(35, k => color_at_mm(tab, x + F64(k % 7 - 3) * 4, y + F64(k / 7 - 2) * 4))
}

test "the first screen has a worm among twigs and leaves, on an indigo cloth" {
  set_time_limit(2m)
  tab = open_table()
  draw(tab)
  expect is_cloth(color_at_mm(tab, 50, 30))
  expect is_brown(color_at_mm(tab, -45, 29.5))
  expect 4 <= colors_around(tab, 0, 7).count(is_ivory) <= 16
  expect is_green(color_at_mm(tab, 40, -35.5))
}

test "silk builds up into a bright oval between the twigs" {
  set_time_limit(3m)
  tab = open_table()
  tab.set_frame_rate(4)
  wait(80s)
  draw(tab)
  expect color_at_mm(tab, 3, 7).r > 190
  expect is_cloth(color_at_mm(tab, 50, 30))
}

test "a browser without a GPU is told what it needs" {
  tab = open_tab("/")
  wait(100ms)
  expect tab.is_visible("This page needs WebGPU.")
}
