// The space that the scene's work will take. It's foreseen at once, and where that's too rough to
// choose the home view by, the work is spun out of sight.
import ./home
import ./outline { Outline }
import ./rules/thread { supply }
import ./scene { Scene }
import ./studio
import ./viewer
import ./world { World }

// The last scene that was spun out of sight, and the outline that it came out with.
var last_spun: (Scene, Outline)? = none

pub live foreseen = Outline.foreseen(studio.scene)

// It's none unless the scene on the table has been spun.
pub live spun = if @last_spun is some((scene, outline)) and scene == studio.scene {
  outline
} else {
  none
}

task spin_out_of_sight {
  run while viewer.is_homing and home.is_undecided
  restart on studio.scene

  var world = World.of(studio.scene) else return
  while not world.is_finished() {
    _ = await Window.next_frame()
    world.show(supply)
  }

  @last_spun = (studio.scene, Outline.of(world.worm))
}
