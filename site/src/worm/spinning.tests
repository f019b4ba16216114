// These tests measure the thread itself, and don't take the worm's word for what it has built.
import shading { direction }
import ../rules/point { distance }
import ../rules/room { Chamber }
import ../rules/thread { Bend }
import ../ruler { chamber_of, in_ball }
import ../scene { Example }
import ../trials { Trial, first_trials }
import ./shell { Shell }
import ./worm { Worm }

fn spun(example: Example, meters: Int) -> Worm {
  Trial.example(example).spun(meters) else panic("each example has a support in reach")
}

// The silk in the first `count` bends that's within some micrometers of a place.
fn silk_around(thread: Thread, place: Point, radius: Int, count: Int) -> Int {
  var silk = 0
  for k in 1..count {
    at = thread.bends[k].at
    if (at.x - place.x).pow(2) + (at.y - place.y).pow(2) + (at.z - place.z).pow(2)
        <= radius * radius {
      silk += distance(thread.bends[k - 1].at, at)
    }
  }

  silk
}

// The silk around each of 84 places in the wall.
fn thicknesses_of(shell: Shell, thread: Thread) -> List<Int> {
  var thicknesses = List<Int>()
  for latitude in -3..=3 {
    for longitude in 0..12 {
      up = direction(F32(latitude) * 0.5)
      toward = Vec3.of(direction(F32(longitude) * tau / 12) * up.x, up.y)
      place = Point.from_mm(shell.settle(shell.center + toward, 0.5))
      thicknesses.push(silk_around(thread, place, 3000, thread.bends.size))
    }
  }

  thicknesses
}

// How many bends there are in each of 1,600 directions from a chamber's center. Each direction
// takes in about a square millimeter of the wall.
fn bends_by_direction(chamber: Chamber, bends: [Bend]) -> List<Int> {
  var counts = List.filled(1600, 0)
  for bend in bends {
    toward = in_ball(chamber, bend.at.mm()).normalize_or_zero()
    ring = ((toward.x + 1) * 20).to_int_clamped(0, 39)
    counts[ring * 40 + ((toward.z.atan2(toward.y) + pi) / tau * 40).to_int_clamped(0, 39)] += 1
  }

  counts
}

test "a worm spends all its silk, on a flat sheet or on a closed and even oval around its chamber" {
  set_time_limit(4m)
  worm = first_trials(24)[each(0..30)].spun(600) else return
  expect worm.is_done and not worm.has_given_up() and worm.thread.left < 25_000
  expect worm.thread.bends.count(bend => bend.hold is :silk(_)) > 25_000
  :oval(shell) = worm.site else {
    expect worm.thread.bends.all(bend => bend.at.z == 0)
    return
  }

  chamber = chamber_of(worm.thread) else panic("an oval has a chamber")
  wall = worm.thread.bends[worm.spinner?.first_bend else panic("it has a wall")..]
  expect wall.all(bend => 1 <= in_ball(chamber, bend.at.mm()).length() < 1.6)
  expect bends_by_direction(chamber, wall).all(count => count > 80)

  thicknesses = thicknesses_of(shell, worm.thread)
  (thinnest, thickest) = (thicknesses.min() else 0, thicknesses.max() else 0)
  expect thinnest > 5_000_000 and thickest * 100 < thinnest * 120
}

test "at each turn the worm picks the thinnest patch near its head, and then goes there" {
  set_time_limit(2m)
  example = each(Example.corner, Example.tight_gap)
  worm = spun(example, 30)
  spinner = worm.spinner else panic("it has begun the wall")
  expect spinner.turns.size > 40
  for k in 1..spinner.turns.size {
    turn = spinner.turns[k - 1]
    (now, later) = (worm.thread.bend_at(turn.spent), worm.thread.bend_at(spinner.turns[k].spent))
    goal = spinner.wall.patches[turn.patch].at
    thickness = silk_around(worm.thread, goal, 2500, now + 1)
    head = worm.thread.bends[now].at
    expect distance(head, goal) <= 12_000
    for patch in spinner.wall.patches {
      if distance(head, patch.at) < 12_000 {
        expect silk_around(worm.thread, patch.at, 2500, now + 1) >= thickness
      }
    }

    expect silk_around(worm.thread, goal, 2500, later + 1) > thickness + 15_000
  }
}

// Going round a figure eight, one turns a long way left and then as far right.
test "nearly every loop of the wall is a figure eight" {
  worm = spun(:lone_twig, 20)
  first = worm.spinner?.first_bend else panic("it has begun the wall")
  var loops = 0, eights = 0
  for start in first..worm.thread.bends.size - bends_per_eight - 2 by bends_per_eight {
    places = worm.thread.bends[start..start + bends_per_eight + 2].map(bend => bend.at.mm().xy())
    var left: F32 = 0, right: F32 = 0
    for k in 2..places.size {
      (before, after) = (places[k - 1] - places[k - 2], places[k] - places[k - 1])
      angle = before.cross(after).atan2(before.dot(after))
      if angle > 0 { right += angle } else { left -= angle }
    }

    loops += 1
    if left > pi and right > pi { eights += 1 }
  }

  expect loops > 500 and eights * 100 > loops * 90
}
