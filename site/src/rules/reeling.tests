import ../ruler { clearance }
import ../scene { Example }
import ../support { limbs_of }
import ../trials { Trial, reeled_to, roomy_box }
import ./point { Point }

const meter = 1_000_000

// A cocoon of 600 m, whose scaffold takes 5 m, with breaks at these places.
fn broken_at(places: [Silk]) -> Reeling {
  pressed = places.map(spent => Bend { at: Point { x: 0, y: 0 }, spent })
  lengths = fit_lengths(5 * meter, pressed, reelable)
  Reeling { scaffold: 5 * meter, end: reelable, spent: 600 * meter, pressed, lengths }
}

test "a length of just 10 m is reeled, and one that's a micrometer shorter is waste" {
  expect broken_at([15 * meter, 25 * meter - 1, 560 * meter]).lengths == [
    Length { from: 5 * meter, to: 15 * meter },
    Length { from: 25 * meter - 1, to: 560 * meter },
    Length { from: 560 * meter, to: 570 * meter },
  ]
}

test "the 570 m mark ends a length, and breaks after it make no difference" {
  expect broken_at([565 * meter, 580 * meter, 595 * meter]).lengths
    == [Length { from: 5 * meter, to: 565 * meter }]
  expect broken_at([590 * meter]).lengths == [Length { from: 5 * meter, to: 570 * meter }]
}

test "a length counts as reeled or as waste from its first millimeter" {
  reeling = broken_at([30 * meter, 30 * meter, 39 * meter])
  expect reeling.tally(0)
    == Tally { reeled: 0, waste: 0, left: 600 * meter, longest: 0, lengths: 0, flow: :scaffold }
  expect reeling.tally(5 * meter + 1000) == Tally {
    reeled: 1000,
    waste: 5 * meter,
    left: 595 * meter - 1000,
    longest: 1000,
    lengths: 1,
    flow: :to_reel,
  }

  expect reeling.tally(30 * meter + 1000) == Tally {
    reeled: 25 * meter,
    waste: 5 * meter + 1000,
    left: 570 * meter - 1000,
    longest: 25 * meter,
    lengths: 1,
    flow: :to_waste,
  }

  expect reeling.tally(40 * meter) == Tally {
    reeled: 26 * meter,
    waste: 14 * meter,
    left: 560 * meter,
    longest: 25 * meter,
    lengths: 2,
    flow: :to_reel,
  }

  expect reeling.tally(reelable) == Tally {
    reeled: 556 * meter,
    waste: 14 * meter,
    left: 30 * meter,
    longest: 531 * meter,
    lengths: 2,
    flow: :ended,
  }
}

fn in_decimeters(silk: Silk) -> Int { (silk + 50_000) / 100_000 }

test "the fork reels in three lengths" {
  set_time_limit(5m)
  lengths = reeled_to(Example.fork.scene(), 0).reeling?.lengths else panic("it's being reeled")
  expect lengths.map(length => (in_decimeters(length.from), in_decimeters(length.to)))
    == [(137, 239), (389, 542), (543, 5700)]
}

test "in a roomy box nothing is pressed, and only the scaffold is waste" {
  set_time_limit(5m)
  reeling = reeled_to(roomy_box.scene(), 0).reeling else panic("it's being reeled")
  tally = reeling.tally(reelable)
  expect reeling.pressed.is_empty() and tally.lengths == 1
  expect tally.waste == reeling.scaffold and 5 * meter < tally.waste < 5_200_000
}

test "the narrow cell presses along both of its long walls, and nowhere else" {
  set_time_limit(5m)
  places = reeled_to(Example.cell.scene(), 0).reeling?.pressed.map(bend => bend.at) else []
  expect places.any(at => at.y > 0) and places.any(at => at.y < 0)
  expect places.all(at => at.y.abs() >= 9250 and at.x.abs() < 15_000)
}

test "in any scene, the bends that are pressed are those that a ruler finds" (trial: Trial) {
  set_time_limit(6m)
  worm = trial.spun(7) else return
  limbs = limbs_of(trial.scene().supports)
  pressed = Set.of(Reeling.of(worm.thread, worm.scaffold_end).pressed.map(bend => bend.at))
  for bend in worm.wall_bends() {
    nearest = limbs.map(limb => clearance(limb, bend.at.mm())).min() else panic("it has a support")

    // The supports' places are rounded to micrometers, and the ruler's aren't.
    expect if pressed.has(bend.at) { nearest < 0.253 } else { nearest > 0.247 }
  }
}
