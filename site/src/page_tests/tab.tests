// Opening the page, working its controls and reading its words.
import json
import test_tabs { BrowserTab, becomes_true, css, open_blank_tab, wait }
import ../kept { Kept }
import ../scene { Scene }

// What the browser's storage is like as the page opens.
pub type Storage = as_it_is | keeping(Scene) | holding(Text) | full

// The page runs at ten frames a second. The software GPU is slow, so the window is small, and
// nothing is drawn until a test calls `draw`.
pub fn open_page(
  across: Int = 640,
  down: Int = 480,
  has_touch: Bool = false,
  storage: Storage = :as_it_is,
) -> BrowserTab {
  tab = open_blank_tab()
  if has_touch { tab.add_touch_screen() }
  match storage {
    :as_it_is => {}
    :keeping(scene) => tab.store(:local, "scene", json.encode(Kept.of(scene)))
    :holding(text) => tab.store(:local, "scene", text)
    :full => tab.set_storage_full(true)
  }

  tab.add_gpu()
  tab.resize(across, down)
  tab.set_frame_rate(10)
  tab.visit("/")
  tab.set_gpu_drawing(false)
  wait(two_frames)
  tab
}

// This is time enough to show any thread that has been spun already, as all has while reeling.
pub const two_frames = 200ms

// The worm may need as many as 40 frames to spin more.
pub const catching_up = 5s

pub fn reload(tab: BrowserTab) {
  tab.reload()
  tab.set_gpu_drawing(false)
  wait(two_frames)
}

pub fn draw(tab: BrowserTab, time: Duration = 300ms) {
  tab.set_gpu_drawing(true)
  wait(time)
  tab.set_gpu_drawing(false)
}

pub fn load(tab: BrowserTab, scene: Str) {
  tab.click("Scenes")
  tab.click(scene)
  wait(300ms)
}

pub fn scrub(tab: BrowserTab, notch: Int, waits: Duration = catching_up) {
  tab.type("Follow the thread", "{notch}")
  wait(waits)
}

pub fn press_keys(tab: BrowserTab, keys: Str) {
  for key in keys.split(' ') { tab.press(key) }
  wait(two_frames)
}

pub fn reel(tab: BrowserTab) {
  tab.click("Reel")
  expect becomes_true(catching_up, () => tab.is_visible("Reeled"))
}

// Returns the status line at the end.
pub fn reeled_to_the_end(tab: BrowserTab) -> Text {
  reel(tab)
  scrub(tab, 1000, waits: two_frames)
  status(tab)
}

pub fn figures(tab: BrowserTab) -> List<Text> { tab.texts(css(".figures dd")) }
pub fn status(tab: BrowserTab) -> Text { tab.texts(css(".caption [role=status]")).join("") }

pub fn forecast_on(tab: BrowserTab) -> Text? {
  tab.texts(css(".hint")).first_where(hint => hint.starts_with("Here it"))
}

// The status and figures, which differ from one thread to another. The slider has to move, or the
// worm plays on.
pub fn figures_at_30_m(tab: BrowserTab) -> List<Text> {
  tab.type("Follow the thread", "0")
  scrub(tab, 370, waits: 600ms)
  [status(tab)] + figures(tab)
}

pub fn kept_scene(tab: BrowserTab) -> Scene {
  json.decode<Kept>(tab.stored(:local, "scene") else panic("a scene is kept")).scene()
}
