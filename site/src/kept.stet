// A scene as the browser keeps it. Its thread follows from the scene, so that isn't kept.
import json { Json }
import shading { Vec2, vec2 }
import ./scene { Scene }
import ./support { Support }

// Nothing can be drawn beyond the end of the world, so text that says so is damaged.
type Millimeters = F32 where -500 <= it <= 500

data Place is Json { x: Millimeters, y: Millimeters }

type KeptSupport = twig(path: List<Place>) | corner(apex: Place, opposite: Place)
KeptSupport is Json

pub type Kept { supports: List<KeptSupport>, worm: Place? }
pub Kept is Json

pub fn Kept.of(scene: Scene) -> Kept {
  supports = scene.supports.map(support => match support {
    :twig(path) => KeptSupport.twig(path.map(Place.of))
    :corner(apex, opposite) => KeptSupport.corner(Place.of(apex), Place.of(opposite))
  })

  Kept { supports, worm: scene.worm.map(Place.of) }
}

pub fn Kept.scene(self) -> Scene {
  supports = @supports.map(support => match support {
    :twig(path) => Support.twig(path.map(Place.on_table))
    :corner(apex, opposite) => Support.corner(apex.on_table(), opposite.on_table())
  })

  Scene { supports, worm: @worm.map(Place.on_table) }
}

fn Place.of(at: Vec2) -> Place { Place { x: at.x, y: at.y } }
fn Place.on_table(self) -> Vec2 { vec2(@x, @y) }
