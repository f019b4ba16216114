import shading { vec2 }
import ../support { Limb }

// Whether a bend at this place is pressed by a support from (0, 0) to (10, 0) mm, 3 mm thick.
fn is_pressed_by(is_card: Bool, x: Int, y: Int, z: Int) -> Bool {
  limbs = [Limb { from: vec2(0, 0), to: vec2(10, 0), radius: 1.5, is_card }]
  berth = Berth {
    at: Point { x: 0, y: 0 },
    room: :in_front,
    rods: limbs.map(Limb.rod),
    cards: limbs.filter_map(Limb.card),
  }

  not pressed_among([Bend { at: Point { x, y, z }, spent: 0 }], berth).is_empty()
}

test "a twig presses silk that's in it, or up to 0.25 mm from its surface, counting the lift" {
  expect is_pressed_by(false, 5000, 0, 0)
  for (x, y, z) in [(5000, 1750, 0), (5000, 0, -1750), (5000, -1050, 1400), (-1050, 1400, 0)] {
    expect is_pressed_by(false, x, y, z)
    expect not is_pressed_by(false, x, y + y.sign(), z + z.sign())
  }
}

test "a box's wall presses silk up to 0.25 mm from its face, end or corner, at any lift" {
  for z in [0, 9000, -9000] {
    expect is_pressed_by(true, 5000, 0, z)
    for (x, y) in [(5000, 1750), (5000, -1750), (-1750, 0), (11_750, 0), (11_650, -1700)] {
      expect is_pressed_by(true, x, y, z)
      expect not is_pressed_by(true, x + x.sign(), y + y.sign(), z)
    }
  }
}
