// Where the controls go in each size of window, and whether their words can be read.
import test_tabs { BoundingBox, BrowserTab, css, wait }
import ../style { breakpoints, contrast }
import ./says
import ./sighting { drag, is_inside, plates }
import ./tab { draw, figures, load, open_page, press_keys, reeled_to_the_end, scrub }

with test_tabs

// Whether each of these is wholly on one of the others, and none of them covers another.
fn are_laid_out(boxes: [BoundingBox], on: [BoundingBox]) -> Bool {
  boxes.all(
    box => on.any(outer => is_inside(box, outer)) and boxes.count(other => other.overlaps(box)) == 1
  )
}

// What's wrong with the layout, if anything.
fn layout_fault(tab: BrowserTab) -> Text? {
  boxes = tab.bounding_boxes(css(plates))
  if not are_laid_out(boxes, [tab.bounding_box(css("canvas"))]) {
    return "a panel or a hint is cut off or covered"
  }

  controls = tab.bounding_boxes(css(".panel button, .panel input"))
  if controls.size != 20 or not are_laid_out(controls, tab.bounding_boxes(css(".panel"))) {
    return "a control is cut off or covered"
  }

  if tab.count(css(".toolbar button")) != 9 { return "the toolbar is short of a button" }
  words = tab.bounding_boxes(css(".caption p, .figures dt, .figures dd"))
  if words.size < 7 or not are_laid_out(words, [tab.bounding_box(css(".caption"))]) {
    return "the status or a figure is cut off or covered"
  }

  none
}

// Whether 200 by 100 pixels of the table can be seen in one piece.
fn leaves_room(tab: BrowserTab) -> Bool {
  (window, boxes) = (tab.bounding_box(css("canvas")), tab.bounding_boxes(css(plates)))
  ([0.0] + boxes.map(box => box.x + box.width)).any(x => boxes.any(above => {
    room = BoundingBox { x, y: above.y + above.height, width: 200, height: 100 }
    is_inside(room, window) and not boxes.any(box => box.overlaps(room))
  }))
}

// Each layout is tried at the least size that has it, which is where it's tightest.
fn sizes_to_try(side: Str, least: [Int]) -> List<Int> {
  Set.of(least + breakpoints("min-{side}") + breakpoints("max-{side}").map(size => size + 1)).keys()
}

// The last few are a common phone, and some widths in a window that's 700 pixels high.
fn windows_to_try() -> List<(Int, Int)> {
  tightest = sizes_to_try("width", [320, 640])
    .flat_map(across => sizes_to_try("height", [300, 568]).map(down => (across, down)))
    .filter(((across, down)) => across >= 320 and down >= 568 or across >= 640 and down >= 300)
  tightest + [(360, 740)] + [360, 390, 761, 921, 1001, 1100].map(across => (across, 700))
}

type Words = opening | comparison | sheet | no_worm

test "in any window, whatever the page says, each control is in view and the cocoon has room" {
  set_time_limit(12m)
  (has_touch, words) = (each(true, false), Words.all[each(0..Words.all.size)])
  tab = open_page(across: 1100, down: 720, has_touch: has_touch)
  tab.set_storage_full(true)
  match words {
    :opening => {}
    :comparison => {
      _ = reeled_to_the_end(tab)
      load(tab, "Narrow cell")
      expect reeled_to_the_end(tab).ends_with("the last cocoon.")
    }
    :sheet => {
      load(tab, "Lone twig")
      scrub(tab, 900)
    }
    :no_worm => load(tab, "Empty table")
  }

  // Those are the longest status lines and figures, and these are the longest hints, all at once.
  if words != :opening {
    press_keys(tab, "3 e left")
    expect tab.count(css(".hint")) == if words == :comparison { 3 } else { 4 }
  }

  var faults = List<Text>()
  for (across, down) in windows_to_try() {
    tab.resize(across, down)
    if layout_fault(tab) is some(fault) { faults.push("{across} by {down}: {fault}") }
    if not leaves_room(tab) { faults.push("{across} by {down}: there's no room") }
    least: F64 = if has_touch { 44 } else { 24 }
    if tab.bounding_boxes(css(".panel button")).any(box => min(box.width, box.height) < least) {
      faults.push("{across} by {down}: a button is too small")
    }
  }

  expect faults == []
}

test "on a phone that's held sideways, a sheet's extra hint pushes no control off the screen" {
  set_time_limit(12m)
  tab = open_page(across: 740, down: 304, has_touch: true)
  load(tab, "Lone twig")
  expect tab.is_visible(says.no_reeling_a_sheet) and layout_fault(tab) == none
}

test "on a phone, every control is in view as the page opens, and beside a reeling's comparison" {
  set_time_limit(12m)
  (across, down) = each((932, 430), (360, 640), (320, 568), (640, 300))
  tab = open_page(across: across, down: down, has_touch: true)
  expect layout_fault(tab) == none
  _ = reeled_to_the_end(tab)
  load(tab, "Narrow cell")
  expect reeled_to_the_end(tab) == says.cell_reeled_after_fork
  expect layout_fault(tab) == none
}

test "in the lowest and the narrowest window, all of each menu is in view" {
  set_time_limit(12m)
  (across, down) = each((640, 300), (640, 381), (320, 568))
  tab = open_page(across: across, down: down, has_touch: true)
  for (menu, count) in [("Scenes", 7), ("Color of the silk", 4)] {
    tab.click(menu)
    wait(300ms)
    items = tab.bounding_boxes(css("[role=menu] button"))
    expect items.size == count and are_laid_out(items, [tab.bounding_box(css("canvas"))])
    expect are_laid_out(items, [tab.bounding_box(css(".floating-panel:has([role=menu])"))])
    tab.press("escape")
  }
}

test "in a close-up of pale silk, the status line, the figures and their labels can be read" {
  set_time_limit(12m)
  tab = open_page()
  load(tab, "Empty table")
  drag(tab, [(-50, 20), (0, 20), (50, 20)])
  drag(tab, [(0, 10)])
  scrub(tab, 600)
  tab.click("Close up")
  wait(8s)
  draw(tab)
  expect figures(tab)[0] == "129.6 m"
  plate = tab.bounding_box(css(".caption"))
  for words in [".caption p", ".figures dt", ".figures dd"] {
    for box in tab.bounding_boxes(css(words)) {
      expect plate.x <= box.x and box.x + box.width <= plate.x + plate.width
      expect plate.y <= box.y and box.y + box.height <= plate.y + plate.height
      for k in 0..12 {
        behind =
          tab.color_at(css("canvas"), box.x + box.width * F64(k) / 12, box.y + box.height / 2)
        expect contrast(words, ".caption", [F64(behind.r), F64(behind.g), F64(behind.b)]) >= 4.5
      }
    }
  }
}
