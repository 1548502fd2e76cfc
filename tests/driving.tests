import motion { Sensor, Settings, Warning }
import motion/simulator { Flaws, Simulator }
import ./helpers { Robot }

// A robot on a bus that takes no time, as the ticket's cases have it.
pub fn switched_on(flaws: Flaws = Flaws {}, settings: Settings = Settings {}) -> Robot {
  var board = Simulator(flaws)
  board.micros_per_byte = 0
  sensor = Sensor.start(edit board, settings)
  Robot { board, sensor }
}

// It has lain flat for 2 s, its heading is 0, and a run has begun.
pub fn in_match(settings: Settings = Settings {}, flaws: Flaws = Flaws {}) -> Robot {
  var robot = switched_on(flaws, settings)
  _ = robot.run(2000)
  robot.sensor.set_heading(0)
  robot.sensor.begin_run()
  robot
}

// Turns about one of its own axes, and gravity turns with it. It's still turning afterwards.
pub fn keep_turning(edit robot: Robot, axis: Int, degrees_a_second: Int, millis: Int) {
  (next, other) = ((axis + 1) % 3, (axis + 2) % 3)
  (a, b) = (F64(robot.board.acceleration[next]), F64(robot.board.acceleration[other]))
  robot.board.rotation = [0; 3]
  robot.board.rotation[axis] = degrees_a_second * 1000
  for done in 1..=millis {
    angle = (F64(degrees_a_second * done) / 1000.0).to_radians()
    robot.board.acceleration[next] = whole(a * angle.cos() + b * angle.sin())
    robot.board.acceleration[other] = whole(b * angle.cos() - a * angle.sin())
    robot.board.advance(1000)
    if done % 20 == 0 { read_all(edit robot) }
  }
}

// The same, and then stops and is read for 40 ms.
pub fn turn(edit robot: Robot, axis: Int, degrees_a_second: Int, millis: Int) {
  keep_turning(edit robot, axis, degrees_a_second, millis)
  stop(edit robot)
}

pub fn stop(edit robot: Robot) {
  robot.board.rotation = [0; 3]
  _ = robot.run(40)
}

pub fn read_all(edit robot: Robot) {
  while robot.sensor.next(edit robot.board) is not none {}
}

pub fn whole(number: F64) -> Int { number.round().to_int() else panic("it's in range") }

pub fn is_about(millidegrees: Int, degrees: F64, within: F64 = 0.5) -> Bool {
  (F64(millidegrees) / 1000.0 - degrees).abs() <= within
}

pub fn expect_angles(robot: Robot, heading: F64, pitch: F64, roll: F64) {
  angles = robot.sensor.angles()
  expect angles.time == robot.sensor.latest_time()
  expect is_about(angles.heading, heading)
  expect is_about(angles.pitch, pitch)
  expect is_about(angles.roll, roll) or (roll == 180.0 and is_about(angles.roll, -180.0))
}

pub fn warning(robot: Robot) -> Warning? { robot.sensor.angles().warning }
