// Which support the eraser takes, what that leaves, and whether any silk hangs on it.
import shading { Vec2 }
import ./rules/thread { Silk }
import ./scene { Scene }
import ./support { Support, limbs_of }
import ./worm/worm { Worm }

// The eraser reaches 3 mm.
const reach = 3000

// The number of the support that would be erased at a place.
pub fn target_at(supports: [Support], place: Vec2) -> Size? {
  claim (result is none) == every support in supports { not is_within(support, place, 3000) }
  claim if result is some(chosen) { chosen < supports.size }

  // None is nearer, and none that was drawn later is as near.
  claim if result is some(chosen) {
    supports[chosen].gap_to(place) is some(gap) and gap <= 3000 and every k, other in supports {
      not is_within(other, place, if k > chosen { gap } else { gap - 1 })
    }
  }

  var chosen: Size? = none, least = reach
  for k, support in supports {
    invariant if chosen is some(best) {
      best < k and supports[best].gap_to(place) == least and least <= 3000
    } else {
      least == 3000
    }

    invariant every j in 0..k {
      not is_within(supports[j], place, if j > (chosen else -1) { least } else { least - 1 })
    }

    if support.gap_to(place) is some(gap) and gap <= least { (chosen, least) = (k, gap) }
  }

  chosen
}

spec fn is_within(support: Support, place: Vec2, limit: Int) -> Bool {
  support.gap_to(place) is some(gap) and gap <= limit
}

// The other supports keep their order, and the worm keeps its place.
pub fn without(scene: Scene, erased: Size) -> Scene {
  require erased < scene.supports.size
  claim identical(result.worm, scene.worm) and result.supports.size == scene.supports.size - 1
  claim every k, support in result.supports {
    identical(support, scene.supports[if k < erased { k } else { k + 1 }])
  }

  var rest = copy scene
  _ = rest.supports.remove(erased)
  rest
}

// Whether any of the first `laid` of a worm's thread is fastened to one of the supports that it was
// put among. Only the scaffold is tied to supports, so no more than that has to be spun.
pub fn is_fastened(take worm: Worm, supports: [Support], support: Size, laid: Silk) -> Bool {
  worm.work_on_scaffold(most: laid)
  (first, end) = (limbs_of(supports[..support]).size, limbs_of(supports[..support + 1]).size)
  worm.thread.bends.any(
    bend => bend.spent <= laid and bend.hold is :support(rod) and first <= rod < end
  )
}
