import ../rules/point { Coordinate }
import ../ruler { fingerprint }
import ../support { limbs_of }
import ../trials { Trial, corner, spun_to }

// Whether a worm can see, reach and crawl from one place to another. Two walls are end to end along
// y = 0, and their middle lines stop at x = -1 and x = 1.
fn answers(from: (Coordinate, Coordinate), to: (Coordinate, Coordinate)) -> (Bool, Bool, Bool) {
  boxes = Boxes.among(limbs_of([corner((-20, 0), (-1, 0)), corner((20, 0), (1, 0))]))
  (a, b) = (Point { x: from.0 * 1000, y: from.1 * 1000 }, Point { x: to.0 * 1000, y: to.1 * 1000 })
  (boxes.let_see(a, b), boxes.let_reach(a, b), boxes.let_crawl(a, b))
}

test "a middle line stops every move, a joint all but looking, and the card itself only a crawl" {
  expect answers((10, -9), (10, 9)) == (false, false, false)
  expect answers((0, -9), (0, 9)) == (true, false, false)
  expect answers((21, -9), (21, 9)) == (true, true, false)
  expect answers((22, -9), (22, 9)) == (true, true, true)
}

test "a worm that's put on a wall climbs down on the nearer side, or on either from the middle" {
  expect answers((10, 1), (10, 9)) == (true, true, true)
  expect answers((10, 1), (10, -9)) == (false, false, false)
  expect [-9, 9].all(y => answers((10, 0), (10, y)) == (true, true, true))
}

// These scenes have the first 12 m that they've always had, and each would lose that if one answer
// were used in place of another.
test "each difference between the answers shows in some scene's thread" {
  (trial, print) = each(
    // If the worm looked by the rounded walls.
    (Trial.drawn(1656), 743932),
    // If a sheet were fenced by them.
    (Trial.drawn(2432), 810195),
    // If the places behind a joint weren't counted.
    (Trial.plotted([], [((16, 39), (-39, -10)), ((-8, -22), (-8, 38))], (-1, -6)), 115985),
    // If it had to stay out of the card as it shuffles.
    (
      Trial.plotted(
        [((-40, -35), (-25, -30)), ((-35, -10), (15, -35))],
        [((-2, 1), (-3, -4)), ((7, 6), (12, 6))],
        (-1, 4),
      ),
      804591,
    ),
    // If it could brush through the card as it crawls.
    (Trial.plotted([], [((8, 2), (-2, -7)), ((-10, -5), (-5, 6))], (-5, 1)), 669103),
  )

  expect fingerprint(spun_to(trial.scene(), 12_000_000).worm.thread) == print
}
