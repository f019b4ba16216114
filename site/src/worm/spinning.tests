// These tests measure the thread itself, and don't take the worm's word for what it has built.
import shading { direction }
import ../rules/point { distance }
import ../rules/room { Chamber }
import ../rules/thread { Bend }
import ../ruler { chamber_of, in_ball, is_figure_eight }
import ../trials { Trial, closed_box, first_trials }
import ./shell { Shell }
import ./worm { Worm }

// The silk in the first `count` bends that's within some micrometers of a place.
fn silk_around(thread: Thread, place: Point, radius: Int, count: Int) -> Int {
  var silk = 0
  for k in 1..count {
    at = thread.bends[k].at
    if (at.x - place.x).pow(2) + (at.y - place.y).pow(2) + (at.z - place.z).pow(2)
        <= radius * radius {
      silk += distance(thread.bends[k - 1].at, at)
    }
  }

  silk
}

// The silk around each of 84 places in the wall.
fn thicknesses_of(shell: Shell, thread: Thread) -> List<Int> {
  var thicknesses = List<Int>()
  for latitude in -3..=3 {
    for longitude in 0..12 {
      up = direction(F32(latitude) * 0.5)
      toward = Vec3.of(direction(F32(longitude) * tau / 12) * up.x, up.y)
      place = Point.from_mm(shell.settle(shell.center + toward, 0.5))
      thicknesses.push(silk_around(thread, place, 3000, thread.bends.size))
    }
  }

  thicknesses
}

// How many bends there are in each of 1,600 directions from a chamber's center. Each direction
// takes in about a square millimeter of the wall.
fn bends_by_direction(chamber: Chamber, bends: [Bend]) -> List<Int> {
  var counts = List.filled(1600, 0)
  for bend in bends {
    toward = in_ball(chamber, bend.at.mm()).normalize_or_zero()
    ring = ((toward.x + 1) * 20).to_int_clamped(0, 39)
    counts[ring * 40 + ((toward.z.atan2(toward.y) + pi) / tau * 40).to_int_clamped(0, 39)] += 1
  }

  counts
}

test "a worm spends all its silk, on a flat sheet or on a closed and even oval around its chamber" {
  set_time_limit(4m)
  worm = first_trials(24)[each(0..30)].spun(600) else return
  expect worm.is_done and not worm.has_given_up() and worm.thread.left < 25_000
  expect worm.thread.bends.count(bend => bend.hold is :silk(_)) > 25_000
  expect_short_rows(worm)
  :oval(shell) = worm.site else {
    expect worm.thread.bends.all(bend => bend.at.z == 0)
    return
  }

  chamber = chamber_of(worm.thread) else panic("an oval has a chamber")
  wall = worm.thread.bends[worm.scaffold_end..]
  expect wall.all(bend => 1 <= in_ball(chamber, bend.at.mm()).length() < 1.6)
  expect bends_by_direction(chamber, wall).all(count => count > 80)

  thicknesses = thicknesses_of(shell, worm.thread)
  (thinnest, thickest) = (thicknesses.min() else 0, thicknesses.max() else 0)
  expect thinnest > 5_000_000 and thickest * 100 < thinnest * 120
}

// The course's claims would hold of a worm that wandered about on its way to each patch, or that
// never got there and so never turned again.
fn expect_short_rows(worm: Worm) {
  some(spinner) = worm.spinner else panic("it has begun the wall")
  ends =
    [worm.scaffold_end] + spinner.course.turns.map(turn => turn.bend) + [worm.thread.bends.size - 1]
  for k in 1..ends.size { expect ends[k] - ends[k - 1] <= 40 * bends_per_eight }
}

test "in any scene, the worm gets to each patch in one short row" (trial: Trial, seed: u8) {
  set_time_limit(6m)
  expect_short_rows(trial.spun(20, seed: seed) else return)
}

test "at each turn the worm picks the thinnest patch near its head, and then goes there" {
  set_time_limit(2m)

  // In this drawn scene, a row runs out of eights before it has got to its patch.
  worm = each(
    Trial.example(:corner).spun(30),
    Trial.example(:tight_gap).spun(30),
    Trial.drawn(10237).spun(30, seed: 10237),
  ) else panic("a support is in reach")

  course = worm.spinner?.course else panic("it has begun the wall")
  expect course.turns.size > 40
  for k in 1..course.turns.size {
    turn = course.turns[k - 1]
    (now, later) = (worm.thread.bend_at(turn.spent), worm.thread.bend_at(course.turns[k].spent))
    goal = course.wall.patches[turn.patch].at
    thickness = silk_around(worm.thread, goal, 2500, now + 1)
    head = worm.thread.bends[now].at
    expect distance(head, goal) <= 12_000
    for patch in course.wall.patches {
      if distance(head, patch.at) < 12_000 {
        expect silk_around(worm.thread, patch.at, 2500, now + 1) >= thickness
      }
    }

    expect silk_around(worm.thread, goal, 2500, later + 1) > thickness + 15_000
  }
}

// The percentage of the wall's loops that are figure eights. A loop runs from one fastening to the
// next, and an oval's are seen from the middle of its chamber.
fn percent_eights(worm: Worm) -> Int {
  bends = worm.thread.bends
  var start = worm.scaffold_end, loops = 0, eights = 0
  for end in start + 1..bends.size - 1 {
    if bends[end].hold == :loose { continue }
    places = bends[start..end + 2].map(bend => bend.at.mm())
    middle = places[0].mix(places[places.size / 2], 0.5)
    seen_from = chamber_of(worm.thread).map(chamber => middle - chamber.center.mm())
    loops += 1
    if is_figure_eight(places, seen_from else vec3(0, 0, 1)) { eights += 1 }
    start = end
  }

  expect loops > 500
  eights * 100 / loops
}

test "in any scene, over nine in ten of the wall's loops are figure eights" (
  trial: Trial,
  seed: u8,
) {
  set_time_limit(6m)
  expect percent_eights(trial.spun(20, seed: seed) else return) > 90
}

test "the loops are still figure eights in a box that's barely wide enough for the worm" {
  set_time_limit(2m)
  box = closed_box(each(10, 12, 30), each(10, 11, 12))
  expect percent_eights(box.spun(60) else panic("it has room to curl up")) >= 95
}

test "a worm that's out of reach of all its patches heads back to the middle" {
  worm = Trial.example(:lone_twig).spun(5) else panic("the twig is in reach")
  var thread = copy worm.thread, rng = random.new(1)
  middle = Vec3.of(worm.site.center(), 0)
  far = thread.bends.find_where(bend => (bend.at.mm() - middle).length() > 25)
    else panic("it's wide")
  expect thread.lay([thread.bends[far].at], :silk(far))

  start = thread.bends.size - 1
  var spinner = Spinner {
    ..Spinner.new(worm.site, thread),
    course: Course.new([Point.from_mm(middle)]),
  }

  // It moves 0.8 mm with each eight, so these are more than enough to get back.
  for _ in 0..60 {
    eight = spinner.propose(thread, edit rng)
    expect thread.lay(eight.path, eight.hold)
  }

  expect spinner.course.turns[0].bend > start
  expect (thread.end().at.mm() - middle).length() < 6
}
