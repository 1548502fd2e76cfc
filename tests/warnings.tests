import motion { Calibration, Rates, Settings, Warning, no_correction }
import motion/simulator { Flaws }
import ./helpers { Robot, is_about }

fn stall(edit robot: Robot) {
  robot.chip().advance(2_000_000)
  robot.run(20)
}

test "the first warning stays until the heading is set again" {
  var robot = Robot.exact()
  robot.run(1000)
  expect robot.warning() == :never_set
  robot.sensor.set_heading(0)
  expect robot.warning() == :no_bias
  robot.run(2000)
  expect robot.warning() == :no_bias
  robot.sensor.set_heading(0)
  expect robot.warning() is none

  robot.turn(2, 1100, 100)
  expect robot.warning() == :clipped
  stall(edit robot)
  expect robot.warning() == :clipped

  robot.sensor.set_heading(0)
  robot.chip().acceleration[0] = 9_000_000
  robot.run(20)
  robot.chip().acceleration[0] = 0
  expect robot.warning() is none
  sign = each(1, -1)
  robot.turn(1, -79 * sign, 1000)
  expect robot.warning() is none
  robot.turn(1, -20 * sign, 100)
  expect robot.warning() == :tipped
  robot.turn(1, 81 * sign, 1000)
  expect robot.warning() == :tipped and is_about(robot.sensor.angles().pitch, 0.0)
}

test "a saved bias isn't a measured one" {
  var robot = Robot.exact(settings: Settings {
    calibration: Calibration { ..no_correction, bias: [1, 2, 3] },
  })

  robot.sensor.set_heading(0)
  expect robot.warning() == :no_bias
}

test "a heading that's set on a tipped robot is tipped at once, unless there's no bias" {
  var robot = Robot.exact()
  robot.chip().acceleration = [each(1_000_000, -1_000_000), 0, 0]
  robot.run(1000)
  expect robot.warning() == :never_set
  robot.sensor.set_heading(0)
  expect robot.warning() == :no_bias
  robot.run(1000)
  robot.sensor.set_heading(0)
  expect robot.warning() == :tipped
}

test "gravity alone tips the robot just when its pitch passes 80 degrees" {
  var robot = Robot.in_match()
  robot.turn(1, -79, 1000)
  robot.chip().acceleration = [1_000_000, 0, 0]
  robot.chip().advance(800_000)
  for _ in 0..1000 {
    robot.read_or_wait()
    angles = robot.sensor.angles()
    expect angles.warning == if angles.pitch > 80_000 { Warning.tipped } else { none }
  }

  expect robot.warning() == :tipped
}

test "a rest can tip the robot" {
  var robot = Robot.in_match()
  robot.chip().acceleration = [1_000_000, 0, 0]
  while robot.sensor.angles().pitch < 90_000 {
    expect robot.warning() is none
    robot.read_or_wait()
  }

  expect robot.warning() == :tipped
}

// On a slow chip the nose goes from 79.1° to 100.2°, so no event sees a pitch over 80°.
test "a flip tips the robot, though it falls between two samples" {
  rates = Rates { acceleration: :hz50, rotation: :hz50 }
  var robot = Robot.in_match(Settings { rates }, Flaws { tick_nanos: 643_750 })
  robot.chip().acceleration = [737_277, 0, 675_590]  // 47.5°.
  robot.run(2100)
  robot.chip().acceleration = [0; 3]
  robot.chip().rotation = [0, -1_023_000, 0]
  robot.chip().advance(100_000)
  while robot.next() is not none { expect robot.sensor.angles().pitch <= 80_000 }

  expect robot.warning() == :tipped
}

test "a failed read doesn't hide another warning, and only an event clears it" {
  var robot = Robot.in_match()
  stall(edit robot)
  robot.chip().next_fault = each(:unplugged, :unacknowledged, :flipped_bit(5))
  expect not (robot.next() succeeds)
  expect robot.warning() == :gap
  robot.sensor.set_heading(0)
  expect robot.next() is none
  expect robot.warning() == :not_answering
  robot.run(20)
  expect robot.warning() is none
}

// The chip warms up at 2 s. By 10 s four rests have been doubted, and the heading is set again.
fn warmed_up() -> Robot {
  var robot = Robot.exact()
  robot.run(2000)
  robot.sensor.set_heading(0)
  robot.chip().flaws.bias[2] = 500
  robot.run(1500)
  expect robot.warning() is none
  robot.run(500)
  expect robot.warning() == :doubted_bias
  robot.run(6000)
  robot.sensor.set_heading(0)
  expect robot.warning() == :doubted_bias
  robot
}

test "a doubted bias warns until a rest sets it, and the drift stays in the heading" {
  var robot = warmed_up()
  robot.run(2000)
  expect robot.warning() is none and is_about(robot.sensor.angles().heading, 0.8)
}

test "a doubted bias lasts through a run, behind any other warning" {
  var robot = warmed_up()
  robot.sensor.begin_run()
  robot.run(150_000)
  expect robot.warning() == :doubted_bias and is_about(robot.sensor.angles().heading, 75.0)
  robot.sensor.set_heading_at(0, robot.sensor.latest_time() - 100_000)
  expect robot.warning() == :doubted_bias

  robot.chip().next_fault = :unplugged
  expect robot.run(20) fails :no_answer
  expect robot.warning() == :not_answering
  expect robot.next() is not none
  expect robot.warning() == :doubted_bias

  robot.run(20)
  stall(edit robot)
  expect robot.warning() == :gap
  robot.sensor.set_heading(0)
  expect robot.warning() == :doubted_bias
}

test "a slow turn is doubted until the next real rest, unless it's in a run" {
  var robot = Robot.exact()
  robot.run(2000)
  robot.sensor.set_heading(0)
  is_in_run = each(false, true)
  if is_in_run { robot.sensor.begin_run() }
  robot.chip().rotation[2] = 1500
  for _ in 0..200 {
    robot.run(20)
    if is_in_run { expect robot.warning() is none }
  }

  expect robot.warning() == if is_in_run { none } else { Warning.doubted_bias }
  robot.chip().rotation[2] = 0
  robot.run(2100)
  expect robot.warning() is none and is_about(robot.sensor.angles().heading, 6.0)
}

// The chip's own bias hides enough of the turn that it isn't movement.
test "a turn in the first rest passes for bias, until five real rests have agreed" {
  var robot = Robot.exact(Flaws { bias: [0, 0, 3000] })
  robot.chip().rotation[2] = -6900
  robot.run(2000)
  robot.chip().rotation[2] = 0
  robot.sensor.set_heading(0)
  robot.run(1000)
  expect is_about(robot.sensor.angles().heading, 6.9) and robot.warning() is none
  robot.run(1000)
  expect is_about(robot.sensor.angles().heading, 13.8) and robot.warning() == :doubted_bias
  robot.run(7000)
  expect robot.warning() == :doubted_bias
  robot.run(1000)
  expect is_about(robot.sensor.angles().heading, 66.3) and robot.warning() is none
  expect robot.sensor.calibration().bias[2] == 3000
}

test "each warning is a sentence that names it" {
  words = ["never set", "no bias", "gap", "clipped", "tipped", "not answering", "doubted bias"]
  for at, kind in Warning.all {
    expect "{kind}".starts_with("The") and "{kind}".contains(words[at]) and "{kind}".ends_with(".")
  }
}
