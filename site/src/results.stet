// What has been reeled to its end since the page opened, for the next cocoon to be compared with.
import ./rules/thread { Silk }
import ./scene { Scene }

// The latest scene and what it gave, and what the latest of the others gave.
pub type Results { latest: (Scene, Silk)? = none, before: Silk? = none }

pub fn Results.new() -> Results { Results {} }

// Notes a reeling that has got to its end, and returns what the latest different scene gave.
pub fn Results.note(edit self, scene: Scene, reeled: Silk) -> Silk? {
  if @latest is some((last_scene, last_reeled)) {
    if last_scene == scene { return @before }
    @before = last_reeled
  }

  @latest = (scene, reeled)
  @before
}
