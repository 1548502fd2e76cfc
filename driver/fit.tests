type RealOffset = Int where -100_000 <= it <= 100_000
type RealScale = Int where 950_000 <= it <= 1_050_000
data Chip { offset: [RealOffset; 3], scale: [RealScale; 3] }

// How far the robot leans from a side, and toward where, in degrees.
data Lean { angle: Int where 0 <= it <= 35 = 0, toward: Int where 0 <= it < 360 = 0 }

fn Chip.reading(self, side: Side, lean: Lean) -> Position {
  (angle, toward) = (F64(lean.angle).to_radians(), F64(lean.toward).to_radians())
  up = Int(side) / 2
  var gravity = [0.0; 3], position: Position = [0; 3]
  gravity[up] = if Int(side) % 2 == 0 { angle.cos() } else { -angle.cos() }
  gravity[(up + 1) % 3] = angle.sin() * toward.cos()
  gravity[(up + 2) % 3] = angle.sin() * toward.sin()
  for axis in 0..3 {
    felt = (gravity[axis] * F64(@scale[axis])).round().to_int() else panic("it's about 1 g")
    position[axis] = felt + @offset[axis]
  }

  position
}

fn Chip.positions(self) -> Positions {
  var positions: Positions = [none; 6]
  for side in Side.all { positions[Int(side)] = @reading(side, Lean {}) }
  positions
}

const perfect = Chip { offset: [0; 3], scale: [1_000_000; 3] }

test "square positions give the exact offsets and scales" {
  chip = Chip { offset: [62_000, -41_000, 85_000], scale: [1_031_000, 976_000, 1_042_000] }
  expect fit(chip.positions())
    == Fit { offset: [62_000, -41_000, 85_000], scale: [1_031_000, 976_000, 1_042_000] }
}

test "any lean that counts as a side gives the chip's true errors" (chip: Chip, leans: [Lean; 6]) {
  var positions = chip.positions()
  for side in Side.all {
    position = chip.reading(side, leans[Int(side)])
    if leans[Int(side)].angle <= 12 { expect side_of(position) is not none }
    if side_of(position) is some(found) {
      expect found == side
      positions[Int(side)] = position
    }
  }

  fitted = fit(positions)
  for axis in 0..3 {
    expect (fitted.offset[axis] - chip.offset[axis]).abs() <= 10
    expect (fitted.scale[axis] - chip.scale[axis]).abs() <= 10
  }
}

test "the worst chip is fitted at the worst lean" {
  chip = Chip { offset: [-100_000; 3], scale: [950_000; 3] }
  var positions: Positions = [none; 6]
  for side in Side.all {
    position = chip.reading(side, Lean { angle: 32, toward: 45 })
    expect side_of(position) == side
    positions[Int(side)] = position
  }

  fitted = fit(positions)
  expect fitted.offset.all(offset => (offset + 100_000).abs() <= 10)
  expect fitted.scale.all(scale => (scale - 950_000).abs() <= 10)
}

test "a robot on an edge isn't on a side" {
  expect side_of([707_000, 0, 707_000]) is none
  expect side_of([0, 0, 0]) is none
}

test "a missing side is named" {
  var positions = perfect.positions()
  side = each(Side.all)
  positions[Int(side)] = none
  expect fit(positions) fails :missing(named) and named == side
}

expect "{FitError.missing(:z_down)}" == "the robot hasn't rested upside down (z_down)"

test "a broken axis is refused" {
  var positions = perfect.positions()
  (up, down) = each((1_250_000, -750_000), (1_150_000, -1_150_000), (800_000, -800_000))
  positions[0] = [up, 0, 0]
  positions[1] = [down, 0, 0]
  expect fit(positions) fails :implausible
}

// Six square positions of a chip that's perfect but for one axis.
fn with_one_axis(axis: Int, offset: Int, scale: Int) -> Positions {
  var positions: Positions = [none; 6]
  for side in Side.all {
    var position = perfect.reading(side, Lean {})
    position[axis] = position[axis] / 1_000_000 * scale + offset
    positions[Int(side)] = position
  }

  positions
}

// Past a limit, the fit is held at that limit. So only its final check can refuse these.
test "an offset is accepted up to 0.2 g, and refused just past it" {
  (axis, sign) = (each(0..3), each(1, -1))
  expect fit(with_one_axis(axis, sign * 200_000, 1_000_000)).offset[axis] == sign * 200_000
  expect fit(with_one_axis(axis, sign * 200_120, 1_000_000)) fails :implausible
}

test "a scale is accepted up to 10% off, and refused just past it" {
  (axis, sign) = (each(0..3), each(1, -1))
  limit = 1_000_000 + sign * 100_000
  expect fit(with_one_axis(axis, 0, limit)).scale[axis] == limit
  expect fit(with_one_axis(axis, 0, limit + sign * 120)) fails :implausible
}

test "a position that leaves no gravity for its own axis is refused" {
  var positions = perfect.positions()
  positions[each(0, 1)] = [0, 0, 1_000_000]
  expect fit(positions) fails :implausible
}

test "of several missing sides, the first is named" {
  var positions = perfect.positions()
  (one, other) = (each(0..6), each(0..6))
  (positions[one], positions[other]) = (none, none)
  expect fit(positions) fails :missing(named) and named == Side.all[min(one, other)]
}

test side_of {
  [900_000, 225_000, -300_000] => :x_up
  [900_000, 225_000, -300_001] => none
  [375_000, -900_000, 0]       => :y_down
  [375_001, -900_000, 0]       => none
  [0, -375_000, -900_000]      => :z_down
  [0, -375_001, -900_000]      => none
}
