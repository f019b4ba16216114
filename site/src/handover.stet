// Carrying on after an erasing. A scene has only one thread, so the new scene's is spun out of
// sight, and the old work stays on show until that has caught up.
import ./scene { Scene }
import ./world { World }

// A scene, and its worm's work if that can begin.
pub data Work { scene: Scene, world: World? }

pub fn Work.of(take scene: Scene) -> Work { Work { world: World.of(scene), scene } }

pub type Handover { next: Work? = none }

pub fn Handover.new() -> Handover { Handover {} }

// Does one frame's spinning toward having this scene's work on show. Returns true if that has just
// taken the place of the old.
pub fn Handover.step(edit self, edit shown: Work, scene: Scene) -> Bool {
  claim if not result { identical(shown, old shown) }
  claim if result and shown.world is some(world) and old shown.world is some(earlier) {
    world.is_level_with(earlier)
  }

  if shown.scene == scene { return false }
  var next = @next.take() else Work.of(scene)
  if next.scene != scene { next = Work.of(scene) }
  if edit next.world is some(world)
      and shown.world is some(earlier)
      and not world.catch_up(earlier) {
    @next = next
    return false
  }

  shown = next
  true
}
