import motion { Mounting, Rate, Rates, Settings, Side }
import motion/simulator { Flaws, typical_flaws }
import ./helpers { Robot, is_about }

test "the angles start at 0" { Robot.exact().expect_angles(0.0, 0.0, 0.0) }

test "the heading doesn't wrap, and can be set in a run" {
  var robot = Robot.in_match()
  robot.turn(2, 90, 8000)
  robot.expect_angles(720.0, 0.0, 0.0)
  expect robot.warning() is none
  robot.sensor.set_heading(-30_000)
  expect robot.sensor.angles().heading == -30_000
  robot.turn(2, -45, 2000)
  robot.expect_angles(-120.0, 0.0, 0.0)
}

test "a fast spin is followed at every rate" {
  rates = Rates { acceleration: each(Rate.all), rotation: each(Rate.all) }
  var robot = Robot.in_match(Settings { rates })
  robot.turn(2, 1000, 3600)
  robot.expect_angles(3600.0, 0.0, 0.0)
  expect robot.warning() is none
}

test "turning on a ramp trades pitch for roll" {
  var robot = Robot.in_match()
  robot.turn(1, -20, 1000)
  robot.expect_angles(0.0, 20.0, 0.0)
  robot.turn(2, 45, 1000)
  robot.expect_angles(46.8, 14.0, -14.4)
  robot.turn(2, 45, 1000)
  robot.expect_angles(90.0, 0.0, -20.0)
}

test "a robot that's nearly upside down turns the other way" {
  var robot = Robot.in_match()
  robot.turn(0, 170, 1000)
  robot.turn(2, 90, 1000)
  robot.expect_angles(-90.0, 10.0, 180.0)
}

test "a chip on its edge gives the robot's angles" {
  var robot = Robot.exact(settings: Settings { mounting: Mounting(:plus_y, :minus_x) })
  robot.chip().acceleration = [-1_000_000, 0, 0]
  robot.run(2000)
  robot.expect_angles(0.0, 0.0, 0.0)
  robot.turn(0, -90, 1000)
  robot.expect_angles(90.0, 0.0, 0.0)
}

test "the angles are as of each event, and so is a heading that's set" {
  rates = Rates { acceleration: each(Rate.hz800, :hz50), rotation: each(Rate.hz800, :hz50) }
  var robot = Robot.in_match(Settings { rates })
  robot.keep_turning(2, 500, 100)
  robot.chip().advance(200_000)
  for _ in 0..each(1, 2, 9) { _ = robot.next() }
  robot.sensor.set_heading(0)
  set_at = robot.sensor.latest_time()
  while robot.next() is some(event) {
    angles = robot.sensor.angles()
    expect angles.time == event.time() and (angles.heading - (angles.time - set_at) / 2).abs() <= 1
  }
}

test "the turn is the corrected one, and goes by the timestamps" {
  var robot =
    Robot.in_match(flaws: Flaws { bias: [1000, -2000, 3000], tick_nanos: each(606_250, 643_750) })
  robot.turn(2, 90, 8000)
  robot.expect_angles(720.0, 0.0, 0.0)
}

test "a heading stops at the ends of an Int" {
  var robot = Robot.in_match()
  (end, rate) = each((Int.max_value(), 90), (Int.min_value(), -90))
  robot.sensor.set_heading(end)
  robot.turn(2, rate, 100)
  expect robot.sensor.angles().heading == end
}

// README.md's figures are from a hundred of these chips.
test "a typical chip drifts by a few degrees at most in a match" {
  var robot = Robot.exact(Flaws { ..typical_flaws, seed: u64(each(0..8)) })
  for side in Side.all { robot.rest_on(side) }
  robot.rest_on(:z_up)
  robot.sensor.set_heading(0)
  robot.sensor.begin_run()
  robot.chip().rotation = [0, 0, 24_000]
  robot.run(150_000)
  robot.stop()
  expect is_about(robot.sensor.angles().heading, 3600.0, within: 3.3) and robot.warning() is none
}

// The nose gets to 72°, is guessed to go on to 92°, and has really stopped at 82°.
test "a guess that goes over the top is taken back in full" {
  var robot = Robot.in_match(Settings { rates: Rates { acceleration: :hz800, rotation: :hz50 } })
  robot.chip().acceleration = [0; 3]
  robot.chip().rotation[1] = -1_022_000 * each(1, -1)
  robot.run(80)
  robot.stop()
  expect robot.sensor.angles().heading == 0 and is_about(robot.sensor.angles().pitch.abs(), 81.8)
}
