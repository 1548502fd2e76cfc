import math { tau }
import motion { Calibration, Mounting, Rate, Rates, Settings, Side, no_correction }
import motion/simulator { Flaws, typical_flaws }
import ./helpers { RealTick, Robot, is_about, whole }

// What a robot feels at this pitch and roll.
fn gravity(pitch: F64, roll: F64 = 0.0, g: F64 = 1.0) -> [Int; 3] {
  level = 1e6 * g * pitch.to_radians().cos()
  [
    whole(1e6 * g * pitch.to_radians().sin()),
    whole(level * roll.to_radians().sin()),
    whole(level * roll.to_radians().cos()),
  ]
}

// Has it feel gravity from one steady direction, so that only the pull can correct the tilt. The
// strength changes a little at each read, which keeps a rest from setting it.
fn run_without_rest(edit robot: Robot, millis: Int, pitch: F64, roll: F64 = 0.0) {
  for cycle in 0..millis / 20 {
    robot.chip().acceleration = gravity(pitch, roll, if cycle % 2 == 0 { 0.95 } else { 1.05 })
    robot.run(20)
  }
}

test "speeding up hard on a flat floor barely shows as a slope, at any rate" {
  var robot = Robot.in_match(Settings { rates: Rates { acceleration: each(Rate.all) } })
  robot.chip().acceleration = [500_000, 0, 1_000_000]
  robot.run(1500)
  expect is_about(robot.sensor.angles().pitch, 1.5, within: 0.02)
  expect robot.sensor.angles().heading == 0
}

test "a push shows for as long as it really lasts, on a bus that takes time" {
  var robot = Robot.in_match()
  robot.chip().micros_per_byte = 2
  robot.chip().acceleration = [500_000, 0, 1_000_000]
  start = robot.chip().time
  robot.run(1500)
  expect is_about(robot.sensor.angles().pitch, F64(robot.chip().time - start) / 1e6, within: 0.02)
}

test "gravity pulls at a degree a second, until it's reached" {
  var robot = Robot.in_match()
  run_without_rest(edit robot, 3000, 20.0)
  robot.expect_angles(0.0, 3.0, 0.0)
  run_without_rest(edit robot, 27_000, 20.0)
  robot.expect_angles(0.0, 20.0, 0.0)
}

test "it pulls ten times as fast until the bias is measured, even if one was saved" {
  calibration = Calibration { ..no_correction, bias: [0, 0, each(0, 1)] }
  var robot = Robot.exact(settings: Settings { calibration })
  run_without_rest(edit robot, 100, 0.0)
  run_without_rest(edit robot, 1000, 0.0, roll: -30.0)
  robot.expect_angles(0.0, 0.0, -10.0)
}

test "a robot that's never still stays level, though its bias is unknown" {
  var robot = Robot.exact(Flaws { bias: [0, 3000, 0] })
  for _ in 0..1500 {
    run_without_rest(edit robot, 40, 0.0)
    expect is_about(robot.sensor.angles().pitch, 0.0, within: 1.5)
  }

  expect robot.sensor.bias_time() is none
}

test "the first sample that could be gravity sets pitch and roll" {
  var robot = Robot.exact()
  robot.chip().acceleration = gravity(50.0, g: each(0.0, 0.699, 1.301))
  robot.run(500)
  robot.expect_angles(0.0, 0.0, 0.0)
  robot.chip().acceleration = gravity(-35.0, 120.0, g: each(0.701, 1.299))
  robot.run(20)
  robot.expect_angles(0.0, -35.0, 120.0)
}

test "the limits are for corrected acceleration, and they count" {
  (offset, counts, roll) = each(
    (50_000, 750_000, 90.0),
    (50_001, 750_000, 0.0),
    (-50_000, 1_250_000, 90.0),
    (-50_001, 1_250_000, 0.0),
  )
  calibration = Calibration { ..no_correction, offset: [0, offset, 0] }
  var robot = Robot.exact(settings: Settings { calibration })
  robot.chip().acceleration = [0, counts, 0]
  robot.run(20)
  robot.expect_angles(0.0, 0.0, roll)
}

test "samples that don't count save up no pull" {
  var robot = Robot.in_match()
  robot.chip().acceleration = gravity(0.0, g: 1.5)
  robot.run(240)
  robot.chip().acceleration = gravity(20.0, g: 1.5)
  robot.run(5000)
  expect robot.sensor.angles().pitch == 0

  // The average takes 0.07 s to come back within the limits.
  run_without_rest(edit robot, 1000, 20.0)
  expect is_about(robot.sensor.angles().pitch, 0.93, within: 0.02)
}

test "only the samples that survive an overflow pull" {
  var robot = Robot.in_match()
  robot.chip().acceleration = gravity(20.0)
  robot.chip().advance(10_000_000)
  robot.run(20)
  expect is_about(robot.sensor.angles().pitch, 0.85, within: 0.02)
}

test "a tilt that's lost in a gap stays wrong when the heading is set, until a rest mends it" {
  var robot = Robot.in_match()
  robot.keep_turning(1, -30, 500)
  robot.chip().rotation = [0; 3]
  robot.run(500)
  robot.expect_angles(0.0, 15.0, 0.0)

  // It levels out in the part of a stall that overflows.
  robot.chip().rotation[1] = 30_000
  robot.chip().advance(500_000)
  (robot.chip().rotation, robot.chip().acceleration) = ([0; 3], gravity(0.0))
  robot.chip().advance(1_000_000)
  robot.run(20)
  robot.expect_angles(0.0, 14.1, 0.0)
  expect robot.warning() == :gap

  robot.sensor.set_heading(0)
  robot.expect_angles(0.0, 14.1, 0.0)
  expect robot.warning() is none
  robot.run(2000)
  robot.expect_angles(0.0, 0.0, 0.0)
}

test "a robot that was turned over unseen is rolled upside down" {
  var robot = Robot.in_match()
  for _ in 0..185 {
    for cycle in 0..50 {
      robot.chip().acceleration = [0, 0, -950_000 - cycle % 2 * 100_000]
      robot.run(20)
    }

    expect robot.sensor.angles().pitch == 0
  }

  robot.expect_angles(0.0, 0.0, 180.0)
}

test "a rest in a run sets the pitch, and not the calibration" {
  var robot = Robot.in_match()
  before = robot.sensor.calibration()
  robot.chip().acceleration = gravity(20.0)
  robot.run(2100)
  robot.expect_angles(0.0, 20.0, 0.0)
  expect robot.sensor.calibration() == before
}

test "a doubted rest sets pitch and roll too" {
  var robot = Robot.exact()
  robot.run(2000)
  measured = robot.sensor.bias_time()
  robot.chip().flaws.bias = [0, 0, 125]
  robot.chip().acceleration = gravity(-15.0, 40.0)
  robot.run(2000)
  robot.expect_angles(0.0, -15.0, 40.0)
  expect robot.sensor.bias_time() == measured
}

test "a rest's mean is corrected in the chip's axes, and then turned to the robot's" {
  calibration = Calibration {
    ..no_correction,
    offset: [0, 100_000, 0],
    scale: [1_080_000, 1_000_000, 1_000_000],
  }

  flaws = Flaws { offset: [0, 100_000, 0], scale_ppm: [80_000, 0, 0] }
  var robot = Robot.in_match(Settings { calibration, mounting: Mounting(:plus_y, :minus_x) }, flaws)
  [forward, left, up] = gravity(30.0, 45.0)
  robot.chip().acceleration = [-up, forward, -left]
  robot.run(2100)
  robot.expect_angles(0.0, 30.0, 45.0)
}

test "the rest that completes a fit uses it" {
  var robot = Robot.exact(typical_flaws)
  for side in [Side.x_up, :x_down, :y_up, :y_down, :z_down] { robot.rest_on(side) }
  robot.turn_to(:z_up)
  robot.chip().acceleration = gravity(10.0)
  while "{robot.sensor.guidance()}" != "Calibrated." { robot.read_or_wait() }

  expect is_about(robot.sensor.angles().pitch, 10.0) and is_about(robot.sensor.angles().roll, 0.0)
}

type Felt = Int where -1_400_000 <= it <= 1_400_000
type Pushes = List<([Felt; 3], u8)> where it.size <= 10

test "nothing that's felt moves the heading" (pushes: Pushes, rates: Rates) {
  var robot = Robot.in_match(Settings { rates })
  robot.turn(2, 37, 1000)
  heading = robot.sensor.angles().heading
  for (felt, cycles) in pushes {
    for axis in 0..3 { robot.chip().acceleration[axis] = felt[axis] }
    robot.run(20 * Int(cycles))
    expect robot.sensor.angles().heading == heading
  }
}

// Shakes it to and fro at this pitch and roll, by a sine wave of this many g on each axis, so that
// only the samples' average points up. Returns the most degrees that either angle was off by.
fn vibrate(edit robot: Robot, tilt: (F64, F64), by: [F64; 3], hertz: F64, millis: Int) -> F64 {
  (pitch, roll) = tilt
  about = gravity(pitch, roll)
  var furthest = 0.0
  for step in 1..=millis * 2 {
    // It's the wave at the next tick. A staircase would have overtones near the sampling rate's.
    seconds = F64((robot.chip().tick + 1) * robot.chip().flaws.tick_nanos) / 1e9
    wave = 1e6 * (tau * hertz * seconds).sin()
    for axis in 0..3 {
      robot.chip().acceleration[axis] = about[axis] + whole(by[axis] * wave)
    }

    robot.chip().advance(500)
    if step % 40 == 0 {
      robot.read_all()
      angles = robot.sensor.angles()
      furthest = max(furthest, (F64(angles.pitch) / 1000.0 - pitch).abs())
      furthest = max(furthest, (F64(angles.roll) / 1000.0 - roll).abs())
    }
  }

  furthest
}

test "vibration doesn't tilt a level robot" {
  var robot = Robot.in_match()
  robot.chip().micros_per_byte = each(0, 2)
  (by, hertz) = each(([0.5, 0.0, 0.5], 37.0), ([0.0, 1.0, -1.0], 23.0))
  expect vibrate(edit robot, (0.0, 0.0), by, hertz, 30_000) <= 1.0
  expect robot.sensor.angles().heading == 0 and robot.warning() is none
}

test "gravity finds a slope through vibration" {
  var robot = Robot.in_match()
  robot.chip().micros_per_byte = each(0, 2)
  _ = vibrate(edit robot, (20.0, 0.0), [0.5, 0.0, 0.5], 37.0, 30_000)
  expect is_about(robot.sensor.angles().pitch, 20.0, within: 1.0) and robot.warning() is none
}

type Slope = Int where -40 <= it <= 40

data Vibration {
  rise: Int where -90 <= it <= 90,  // Its direction, in degrees.
  lean: Int where -180 <= it <= 180,
  milli_g_short_of_one: Int where 0 <= it <= 1000,
  millihertz: Int where 20_000 <= it <= 80_000,
}

test "no shaking of up to 1 g at 20 to 80 Hz tilts the robot, or stops gravity correcting it" (
  vibration: Vibration,
  pitch: Slope,
  roll: Slope,
  tick_nanos: RealTick,
) {
  var robot = Robot.in_match(flaws: Flaws { tick_nanos })
  robot.chip().acceleration = gravity(F64(pitch), F64(roll))
  robot.run(2100)

  g = 1.0 - F64(vibration.milli_g_short_of_one) / 1000.0
  [x, y, z] = gravity(F64(vibration.rise), F64(vibration.lean), g)
  by = [F64(x) / 1e6, F64(y) / 1e6, F64(z) / 1e6]
  hertz = F64(vibration.millihertz) / 1000.0
  expect vibrate(edit robot, (F64(pitch), F64(roll)), by, hertz, 4000) <= 2.0

  // The slope changes unseen by 4°. The last degree is slower, as the average still wobbles by
  // that.
  moved = (F64(pitch + 4), F64(roll))
  _ = vibrate(edit robot, moved, by, hertz, 6000)
  expect vibrate(edit robot, moved, by, hertz, 500) <= 0.5
}

// The pull is at its quickest before the first rest, so that's when a stale gravity would show.
test "gravity doesn't hold back a robot that tips" {
  var robot = Robot.exact()
  robot.run(100)
  robot.keep_turning(0, each(60, -60), 1000)
  expect is_about(robot.sensor.angles().roll.abs(), 60.0, within: 0.1)
  robot.turn(2, 180, 500)
  expect is_about(robot.sensor.angles().pitch.abs(), 60.0, within: 0.1)
}
