import motion { Mounting, Rate, Rates, Settings, Side }
import motion/simulator { Flaws, typical_flaws }
import ./driving {
  expect_angles, in_match, is_about, keep_turning, stop, switched_on, turn, warning,
}

test "the angles start at 0" { expect_angles(switched_on(), 0.0, 0.0, 0.0) }

test "the heading doesn't wrap, and can be set in a run" {
  var robot = in_match()
  turn(edit robot, 2, 90, 8000)
  expect_angles(robot, 720.0, 0.0, 0.0)
  expect warning(robot) is none
  robot.sensor.set_heading(-30_000)
  expect robot.sensor.angles().heading == -30_000
  turn(edit robot, 2, -45, 2000)
  expect_angles(robot, -120.0, 0.0, 0.0)
}

test "a fast spin is followed at every rate" {
  rates = Rates { acceleration: each(Rate.all), rotation: each(Rate.all) }
  var robot = in_match(Settings { rates })
  turn(edit robot, 2, 1000, 3600)
  expect_angles(robot, 3600.0, 0.0, 0.0)
  expect warning(robot) is none
}

test "turning on a ramp trades pitch for roll" {
  var robot = in_match()
  turn(edit robot, 1, -20, 1000)
  expect_angles(robot, 0.0, 20.0, 0.0)
  turn(edit robot, 2, 45, 1000)
  expect_angles(robot, 46.8, 14.0, -14.4)
  turn(edit robot, 2, 45, 1000)
  expect_angles(robot, 90.0, 0.0, -20.0)
}

test "a robot that's nearly upside down turns the other way" {
  var robot = in_match()
  turn(edit robot, 0, 170, 1000)
  turn(edit robot, 2, 90, 1000)
  expect_angles(robot, -90.0, 10.0, 180.0)
}

test "a chip on its edge gives the robot's angles" {
  var robot = switched_on(settings: Settings { mounting: Mounting(:plus_y, :minus_x) })
  robot.board.acceleration = [-1_000_000, 0, 0]
  _ = robot.run(2000)
  expect_angles(robot, 0.0, 0.0, 0.0)
  turn(edit robot, 0, -90, 1000)
  expect_angles(robot, 90.0, 0.0, 0.0)
}

test "the angles are as of each event, and so is a heading that's set" {
  rates = Rates { acceleration: each(Rate.hz800, :hz50), rotation: each(Rate.hz800, :hz50) }
  var robot = in_match(Settings { rates })
  keep_turning(edit robot, 2, 500, 100)
  robot.board.advance(200_000)
  for _ in 0..each(1, 2, 9) { _ = robot.sensor.next(edit robot.board) }
  robot.sensor.set_heading(0)
  set_at = robot.sensor.latest_time()
  while robot.sensor.next(edit robot.board) is some(event) {
    angles = robot.sensor.angles()
    expect angles.time == event.time() and (angles.heading - (angles.time - set_at) / 2).abs() <= 1
  }
}

test "the turn is the corrected one, and goes by the timestamps" {
  var robot =
    in_match(flaws: Flaws { bias: [1000, -2000, 3000], tick_nanos: each(606_250, 643_750) })
  turn(edit robot, 2, 90, 8000)
  expect_angles(robot, 720.0, 0.0, 0.0)
}

test "a heading stops at the ends of an Int" {
  var robot = in_match()
  (end, rate) = each((Int.max_value(), 90), (Int.min_value(), -90))
  robot.sensor.set_heading(end)
  turn(edit robot, 2, rate, 100)
  expect robot.sensor.angles().heading == end
}

// README.md's figures are from a hundred of these chips.
test "a typical chip drifts by a few degrees at most in a match" {
  var robot = switched_on(Flaws { ..typical_flaws, seed: u64(each(0..8)) })
  for side in Side.all { robot.rest_on(side) }
  robot.rest_on(:z_up)
  robot.sensor.set_heading(0)
  robot.sensor.begin_run()
  robot.board.rotation = [0, 0, 24_000]
  _ = robot.run(150_000)
  stop(edit robot)
  expect is_about(robot.sensor.angles().heading, 3600.0, within: 3.3) and warning(robot) is none
}

// The nose gets to 72°, is guessed to go on to 92°, and has really stopped at 82°.
test "a guess that goes over the top is taken back in full" {
  var robot = in_match(Settings { rates: Rates { acceleration: :hz800, rotation: :hz50 } })
  robot.board.acceleration = [0; 3]
  robot.board.rotation[1] = -1_022_000 * each(1, -1)
  _ = robot.run(80)
  stop(edit robot)
  expect robot.sensor.angles().heading == 0 and is_about(robot.sensor.angles().pitch.abs(), 81.8)
}
