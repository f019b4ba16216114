import ./ruler { is_in_view }
import ./trials { Side, Trial, controls_in, first_trials, scrub_to, wall_of }

// The silk after the scaffold and the pupa, or else the worm that can't begin.
fn parts_of(scene: Scene, meters: Int) -> List<Area> {
  var world = World.of(scene) else return parts_of_body(
    Body.lying_at(scene.worm else panic("it has a worm"), time: F32(meters))
  )

  scrub_to(edit world, meters * 1_000_000)
  var pupa = copy world.body
  pupa.pupate(world.worm.site, 6)
  wall_of(world.worm).map(bend => square(bend.at.mm(), 0)) + parts_of_body(pupa)
}

fn parts_of_body(body: Body) -> List<Area> {
  List.filled_by(body.joints.size, k => square(body.joints[k], body.radius(k)))
}

fn square(middle: Vec3, radius: F32) -> Area {
  Area { first: middle.xy() - radius, last: middle.xy() + radius }
}

fn outline_of(scene: Scene) -> Outline { Outline.foreseen(scene) else panic("it has a worm") }

test "in any scene and any window, the whole scene has the worm's work clear of the controls" (
  trial: Trial,
  width: Side,
  height: Side,
) {
  set_time_limit(6m)
  (scene, controls) = (trial.scene(), controls_in(width, height))
  (outline, usual, parts) = (outline_of(scene), Lens.on(scene.subject()), parts_of(scene, 10))
  fitted = controls.lens_on(outline.bounds())
  expect parts.all(part => is_in_view(part, fitted, controls))
  if outline.fit_in(usual, controls) == :clear {
    expect parts.all(part => is_in_view(part, usual, controls))
  }
}

test "a foreseen outline has all of the finished work in it, with no more than its slack to spare" {
  set_time_limit(6m)
  trial = first_trials(24)[each(0..30)]
  worm = trial.spun(600) else return
  (foreseen, spun) = (outline_of(trial.scene()), Outline.of(worm))
  for side in 0..sides {
    expect 0 < foreseen.reaches[side] - spun.reaches[side] < foreseen.slack
  }

  Area { first, last } = spun.bounds()
  expect wall_of(worm)
    .map(bend => bend.at.mm())
    .all(at => first.x < at.x < last.x and first.y < at.y < last.y)
}

expect Outline.foreseen(Scene {}) is none
