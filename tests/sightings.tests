import motion { Angles, Rate, Rates, Sensor, Settings, SightingError, Warning }
import ./helpers { Robot, is_about }

fn both_at(rate: Rate) -> Settings {
  Settings { rates: Rates { acceleration: rate, rotation: rate } }
}

// Gives a sighting that's this many microseconds old, and returns the heading.
fn sight(edit robot: Robot, heading: Int, age: Int) -> Int {
  robot.sensor.set_heading_at(heading, robot.sensor.latest_time() - age)
  robot.sensor.angles().heading
}

test "a sighting gains the turn since, and carries on" {
  var robot = Robot.in_match(heading: none)
  robot.keep_turning(2, 200, 1000)
  expect is_about(sight(edit robot, 90_000, 100_000), 110.0) and robot.warning() is none
  robot.keep_turning(2, 200, 500)
  robot.expect_angles(210.0, 0.0, 0.0)
  expect robot.warning() is none and robot.sensor.is_in_run()
}

test "a sighting isn't wrapped, and gains turns both ways" {
  var robot = Robot.in_match(heading: none)
  robot.keep_turning(2, 100, 1000)
  robot.keep_turning(2, -50, 200)
  expect is_about(sight(edit robot, -720_000, 400_000), -710.0)
}

test "a sighting may fall between two samples" {
  var robot = Robot.in_match(both_at(:hz50), heading: none)
  robot.keep_turning(2, 500, 1000)
  expect is_about(sight(edit robot, 0, 105_000), 52.5)
}

test "a sighting may be up to 0.5 s old, and one that's refused changes nothing" {
  var robot = Robot.in_match(both_at(:hz800), heading: none)
  robot.keep_turning(2, 100, 1000)
  expect is_about(sight(edit robot, 0, 500_000), 50.0)
  before = robot.sensor.angles()
  expect sight(edit robot, 0, 500_001) fails :too_old
  expect sight(edit robot, 0, -1) fails :too_new
  expect robot.sensor.set_heading_at(0, Int.min_value()) fails :too_old
  expect robot.sensor.set_heading_at(0, Int.max_value()) fails :too_new
  expect robot.sensor.angles() == before
  expect sight(edit robot, 12_345, 0) == 12_345
}

test "an earlier setting isn't turning, so the last call wins" {
  var robot = Robot.in_match(heading: none)
  robot.keep_turning(2, 100, 1000)
  expect is_about(sight(edit robot, 0, 100_000), 10.0)
  expect is_about(sight(edit robot, 50_000, 300_000), 80.0)
  robot.sensor.set_heading(720_000)
  robot.keep_turning(2, 100, 100)
  expect is_about(sight(edit robot, 0, 200_000), 20.0)
}

test "the turn is seen from above, and the pitch, the roll and the time stay" {
  var robot = Robot.in_match(heading: none)
  robot.keep_turning(0, 90, 1000)
  robot.keep_turning(1, 100, 1000)
  before = robot.sensor.angles()
  heading = sight(edit robot, 0, 200_000)
  robot.expect_angles(20.0, 0.0, 90.0)
  expect robot.sensor.angles() == Angles { ..before, heading, warning: none }
}

test "a sighting from after a gap clears its warning" {
  var robot = Robot.in_match()
  robot.chip().advance(2_000_000)
  robot.run(1000)
  expect robot.warning() == :gap
  expect is_about(sight(edit robot, 45_000, 200_000), 45.0) and robot.warning() is none
}

test "a sighting from before the start is too old" {
  var robot = Robot.exact()
  robot.chip().advance(each(0, 7_000_000))
  started = robot.chip().time
  robot.sensor = Sensor.start(edit robot.board)
  robot.keep_turning(2, 100, 100)
  expect sight(edit robot, 0, 200_000) fails :too_old
  expect robot.sensor.set_heading_at(0, started - 1) fails :too_old
  expect robot.warning() == :never_set

  // The robot isn't known to turn until the first rotation sample, at 2.5 ms.
  robot.sensor.set_heading_at(0, started)
  expect robot.sensor.angles().heading == 9750 and robot.warning() == :no_bias
}

test "a sighting of any age is right at every event, and stays right" {
  rates = Rates { acceleration: each(Rate.hz800, :hz50), rotation: each(Rate.all) }
  age = each(1, 700, 3333, 19_999, 500_000)
  var robot = Robot.in_match(Settings { rates }, heading: none)
  robot.keep_turning(2, 500, 600)
  var seen_at = robot.sensor.latest_time()
  robot.sensor.set_heading(0)
  robot.chip().advance(60_000)
  while robot.next() is some(event) {
    expect (robot.sensor.angles().heading - (event.time() - seen_at) / 2).abs() <= 1
    expect (sight(edit robot, 0, age) - age / 2).abs() <= 1
    seen_at = event.time() - age
  }
}

test "a sighting from within a gap gains what the angles made of the rest of it" {
  var robot = Robot.in_match(heading: none)
  robot.keep_turning(2, 100, 500)
  (stopped, turned) = each((80_000, 5000), (200_000, 1750))
  robot.chip().brown_out()
  robot.chip().advance(stopped)
  robot.read_all()
  expect sight(edit robot, 0, 30_000) == 0
  robot.keep_turning(2, 100, 20)
  expect robot.sensor.angles().heading == turned
  expect sight(edit robot, 0, 50_000) == turned
}

test "a sighting stops at the ends of an Int" {
  var robot = Robot.in_match(heading: none)
  (end, rate) = each((Int.max_value(), 90), (Int.min_value(), -90))
  robot.keep_turning(2, rate, 100)
  expect sight(edit robot, end, 50_000) == end
}

test "each refusal is a sentence that names it" {
  (error, words) = each((SightingError.too_old, "too old"), (SightingError.too_new, "too new"))
  expect "{error}".starts_with("The") and "{error}".contains(words) and "{error}".ends_with(".")
}

// Reads up to the first event that gives a warning, and returns its time.
fn time_of_warning(edit robot: Robot) -> Int {
  robot.sensor.set_heading(0)
  while robot.warning() is none { robot.read_or_wait(micros: 1000) }

  robot.sensor.latest_time()
}

// Gives one clipped rotation sample, and returns its time.
fn clip(edit robot: Robot) -> Int {
  robot.chip().rotation[2] = 1_100_000
  time = time_of_warning(edit robot)
  robot.chip().rotation[2] = 0
  time
}

fn brown_out(edit robot: Robot) -> Int {
  robot.chip().brown_out()
  time_of_warning(edit robot)
}

fn warning_from(edit robot: Robot, time: Int) -> Warning? {
  robot.sensor.set_heading_at(0, time)
  robot.warning()
}

test "a sighting has the first warning since its time, whatever was set meanwhile" {
  var robot = Robot.in_match(heading: none)
  first_clip = clip(edit robot)
  gap = brown_out(edit robot)
  _ = clip(edit robot)
  last_clip = clip(edit robot)
  robot.run(100)
  expect warning_from(edit robot, last_clip) is none
  expect warning_from(edit robot, first_clip - 1) == :clipped
  expect warning_from(edit robot, first_clip) == :gap
  expect warning_from(edit robot, gap - 1) == :gap
  expect warning_from(edit robot, gap) == :clipped
  expect warning_from(edit robot, last_clip - 1) == :clipped
  robot.run(1000)
  expect robot.warning() == :clipped
}

test "a sighting from before a tip, or during it, is tipped though the robot has come back" {
  var robot = Robot.in_match(heading: none)
  robot.keep_turning(1, -75, 1000)
  start = robot.sensor.latest_time()
  robot.keep_turning(1, -100, 100)
  expect warning_from(edit robot, start) == :tipped
  robot.keep_turning(1, 100, 100)
  for millis in [0, 60, 100, 145] {
    expect warning_from(edit robot, start + millis * 1000) == :tipped
  }

  expect warning_from(edit robot, start + 155_000) is none
}

test "a sighting from before the bias was first measured has no bias" {
  var robot = Robot.exact()
  robot.run(2000)
  first = robot.sensor.bias_time() else panic("it has rested")
  expect warning_from(edit robot, first - 1) == :no_bias
  expect warning_from(edit robot, first) is none
  robot.run(2000)
  second = robot.sensor.bias_time() else panic("it has rested")
  expect second > first and warning_from(edit robot, second - 1) is none
}

test "a sighting doesn't clear a failed read" {
  var robot = Robot.in_match(heading: none)
  robot.chip().next_fault = :unplugged
  expect robot.run(20) fails :no_answer
  expect warning_from(edit robot, robot.sensor.latest_time() - each(0, 100_000)) == :not_answering
}

// The nose goes over the top, and is back down to 80° some 9 ms after `tipped_at`.
test "for a sighting, a tip counts until the next rotation sample" {
  var robot = Robot.in_match(both_at(:hz50), heading: none)
  robot.keep_turning(1, -65, 1000)
  robot.chip().acceleration = [0; 3]
  robot.chip().rotation[1] = -1_000_000
  robot.run(40)
  tipped_at = robot.sensor.latest_time()
  expect is_about(robot.sensor.angles().pitch, 84.35)
  robot.chip().rotation[1] = 0
  robot.run(100)
  expect is_about(robot.sensor.angles().pitch, 74.35)
  expect warning_from(edit robot, tipped_at + 19_999) == :tipped
  expect warning_from(edit robot, tipped_at + 20_000) is none
}

test "a tilted robot's turn is followed between two samples, though it's uneven" {
  var robot = Robot.in_match(both_at(:hz50), heading: none)
  robot.keep_turning(1, -70, 1000)
  robot.stop()
  shadow = (F64(robot.sensor.angles().pitch) / 1000.0).to_radians().cos()
  robot.chip().acceleration = [0; 3]
  robot.chip().rotation[2] = 1_000_000
  robot.run(40)

  // It has turned by 30° about its own up, and had turned by 20° at the sighting.
  heading_after = 30.0.to_radians().tan().atan2(shadow).to_degrees()
  heading_then = 20.0.to_radians().tan().atan2(shadow).to_degrees()
  expect is_about(sight(edit robot, 0, 10_000), heading_after - heading_then, within: 0.01)
}

// The last sample's turn is spread over the 20 ms before it, and swings the nose past 80° and back.
test "a tip that's found after the heading was set, but came before, only counts for a sighting" {
  var robot = Robot.in_match(Settings { rates: Rates { acceleration: :hz800, rotation: :hz50 } })
  robot.chip().acceleration = [0; 3]
  robot.chip().rotation = [80_500, 0, 0]
  robot.run(1000)
  robot.chip().rotation = [0, 0, 85_000]
  robot.run(1000)
  robot.chip().rotation = [0; 3]
  robot.run(100)
  expect is_about(robot.sensor.angles().pitch, 79.3)

  robot.chip().advance(19_500)
  robot.read_all()
  robot.sensor.set_heading(0)
  robot.chip().rotation[2] = 1_000_000
  robot.chip().advance(500)
  robot.read_all()
  expect is_about(robot.sensor.angles().pitch, 79.3) and robot.warning() is none
  expect warning_from(edit robot, robot.sensor.latest_time() - 100_000) == :tipped
}
