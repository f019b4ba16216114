// These tests measure the thread itself, and don't take the worm's word for what it has built.
import shading { direction }
import ../rules/point { distance }
import ../scene { Example }
import ../support { limbs_of }
import ./worm { Worm }

fn spun(example: Example, meters: Int) -> Worm {
  scene = example.scene()
  put = scene.worm else panic("each example has a worm")
  var worm = Worm.settle(limbs_of(scene.supports), put, 7) else panic("a support is in reach")
  worm.work_until(meters * 1_000_000)
  worm
}

// The silk in the first `count` bends that's within some micrometers of a place.
fn silk_around(thread: Thread, place: Point, radius: Int, count: Int) -> Int {
  var silk = 0
  for k in 1..count {
    at = thread.bends[k].at
    if (at.x - place.x).pow(2) + (at.y - place.y).pow(2) + (at.z - place.z).pow(2)
        <= radius * radius {
      silk += distance(thread.bends[k - 1].at, at)
    }
  }

  silk
}

test "an oval takes all the silk, in tens of thousands of eights, and is closed and even" {
  set_time_limit(2m)
  example = each(Example.fork, Example.cell)
  worm = spun(example, 600)
  :oval(shell) = worm.site else panic("there's room for an oval")
  expect worm.is_done and worm.thread.left < 25_000
  expect worm.thread.bends.count(bend => bend.hold is :silk(_)) > 25_000

  var thicknesses = List<Int>()
  for latitude in -3..=3 {
    for longitude in 0..12 {
      up = direction(F32(latitude) * 0.5)
      toward = Vec3.of(direction(F32(longitude) * tau / 12) * up.x, up.y)
      place = Point.from_mm(shell.settle(shell.center + toward, 0.5))
      thicknesses.push(silk_around(worm.thread, place, 3000, worm.thread.bends.size))
    }
  }

  (thinnest, thickest) = (thicknesses.min() else 0, thicknesses.max() else 0)
  expect thinnest > 5_000_000 and thickest * 100 < thinnest * 120
}

test "a sheet takes all the silk too, and is flat" {
  set_time_limit(2m)
  worm = spun(:lone_twig, 600)
  expect worm.is_done and worm.thread.left < 25_000
  expect worm.thread.bends.all(bend => bend.at.z == 0)
}

test "at each turn the worm picks the thinnest patch near its head, and then goes there" {
  set_time_limit(2m)
  example = each(Example.corner, Example.tight_gap)
  worm = spun(example, 30)
  spinner = worm.spinner else panic("it has begun the wall")
  expect spinner.turns.size > 40
  for k in 1..spinner.turns.size {
    turn = spinner.turns[k - 1]
    (now, later) = (worm.thread.bend_at(turn.spent), worm.thread.bend_at(spinner.turns[k].spent))
    goal = spinner.wall.patches[turn.patch].at
    thickness = silk_around(worm.thread, goal, 2500, now + 1)
    head = worm.thread.bends[now].at
    expect distance(head, goal) <= 12_000
    for patch in spinner.wall.patches {
      if distance(head, patch.at) < 12_000 {
        expect silk_around(worm.thread, patch.at, 2500, now + 1) >= thickness
      }
    }

    expect silk_around(worm.thread, goal, 2500, later + 1) > thickness + 15_000
  }
}

// Going round a figure eight, one turns a long way left and then as far right.
test "nearly every loop of the wall is a figure eight" {
  worm = spun(:lone_twig, 20)
  first = worm.spinner?.first_bend else panic("it has begun the wall")
  var loops = 0, eights = 0
  for start in first..worm.thread.bends.size - bends_per_eight - 2 by bends_per_eight {
    places = worm.thread.bends[start..start + bends_per_eight + 2].map(bend => bend.at.mm().xy())
    var left: F32 = 0, right: F32 = 0
    for k in 2..places.size {
      (before, after) = (places[k - 1] - places[k - 2], places[k] - places[k - 1])
      angle = before.cross(after).atan2(before.dot(after))
      if angle > 0 { right += angle } else { left -= angle }
    }

    loops += 1
    if left > pi and right > pi { eights += 1 }
  }

  expect loops > 500 and eights * 100 > loops * 90
}
