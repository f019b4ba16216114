import ../rules/point { Point }
import ../ruler { rim_of }

const upright = Chamber { center: Point { x: 10_000, y: 0 }, run: 0, fall: 1 }

test "with nothing near it, a shell is the chamber's oval, a third larger" {
  shell = Shell.new(upright, List.filled(sectors, 99))
  expect (shell.settle(vec3(10, 3, 0), 0) - vec3(10, 18.76, 0)).length() < 0.01
  expect (shell.settle(vec3(50, 0, 0), 0) - vec3(20.72, 0, 0)).length() < 0.01
  expect (shell.settle(vec3(10, 0, -1), 1) - vec3(10, 0, -9.28)).length() < 0.01
  expect (shell.normal(vec3(10, -18, 0)) - vec3(0, -1, 0)).length() < 0.01
}

test "a support dents the side that it's on, and the wall still clears the chamber" {
  shell = Shell.new(upright, List.filled_by(sectors, k => if k == 0 { 9.5 } else { 99 }))
  expect 19.1 < shell.settle(vec3(50, 0, 0), 0).x <= 19.501
  expect shell.settle(vec3(-50, 0, 0), 0).x.is_near(-0.72, 0.01)
  expect shell.patches().all(patch => shell.girth_through(shell.settle(patch, 1)) > 1.04)
}

test "a ball that's tucked in from any side is wholly inside the chamber, and not far inside" {
  shell = Shell.new(upright, List.filled(sectors, 99))
  rim = rim_of(upright)
  radius: F32 = each(1.2, 3, 4.3)
  for place in rim {
    ball = shell.tucked_in(place, radius)
    nearest = rim.map(edge => (edge - ball).length()).min() else 0
    expect radius - 0.001 < nearest < radius * 1.26
  }
}
