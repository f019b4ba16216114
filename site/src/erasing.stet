// Which support the eraser takes, and what that leaves.
import shading { Vec2 }
import ./scene { Scene }
import ./support { Support }

// The eraser reaches 3 mm.
const reach = 3000

// The number of the support that would be erased at a place.
pub fn target_at(supports: [Support], place: Vec2) -> Size? {
  claim (result is none) == every support in supports { not is_within(support, place, 3000) }
  claim if result is some(chosen) { chosen < supports.size }

  // None is nearer, and none that was drawn later is as near.
  claim if result is some(chosen) {
    supports[chosen].gap_to(place) is some(gap) and gap <= 3000 and every k, other in supports {
      not is_within(other, place, if k > chosen { gap } else { gap - 1 })
    }
  }

  var chosen: Size? = none, least = reach
  for k, support in supports {
    if support.gap_to(place) is some(gap) and gap <= least { (chosen, least) = (k, gap) }
  }

  chosen
}

spec fn is_within(support: Support, place: Vec2, limit: Int) -> Bool {
  support.gap_to(place) is some(gap) and gap <= limit
}

// The other supports keep their order, and the worm keeps its place.
pub fn without(scene: Scene, erased: Size) -> Scene {
  require erased < scene.supports.size
  claim identical(result.worm, scene.worm) and result.supports.size == scene.supports.size - 1
  claim every k, support in result.supports {
    identical(support, scene.supports[if k < erased { k } else { k + 1 }])
  }

  var rest = copy scene
  _ = rest.supports.remove(erased)
  rest
}
