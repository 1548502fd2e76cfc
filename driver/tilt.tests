type Degrees = Int where -80 <= it <= 80

fn radians(degrees: Int) -> F64 { F64(degrees).to_radians() }

fn tilted(pitch: F64, roll: F64) -> Tilt {
  Tilt { up: vec3(pitch.sin(), pitch.cos() * roll.sin(), pitch.cos() * roll.cos()) }
}

test "a turn about the vertical is all swing, whatever its size" (
  pitch: Degrees,
  roll: Degrees,
  tenths: i16,
) {
  var tilt = tilted(radians(pitch), 2.0 * radians(roll))
  angle = radians(tenths) / 20.0
  expect tilt.turn(tilt.up * angle).radians.is_near(angle, 1e-6)
  expect tilt.pitch().is_near(radians(pitch), 1e-9)
    and tilt.roll().is_near(2.0 * radians(roll), 1e-9)
}

test "the quick angle agrees with atan2" (across: i16, along: i32) {
  exact = F64(across).atan2(F64(along))
  expect (angle_of(F64(across), F64(along)) - exact).abs() <= 1e-9 * exact.abs()
}

test "no turn is too large to give a direction for up" {
  var tilt = tilted(0.5, 1.0)
  expect tilt.turn(vec3(1.0, -2.0, 3.0) * each(1e2, 1e6, 1e15)).radians.is_finite()
  expect tilt.up.length().is_near(1.0, 1e-9)
}
