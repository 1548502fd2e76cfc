// What the tests share: a robot to drive, and ways to check its angles.

import motion { Event, Sensor, Settings, Side, Warning }
import motion/simulator { Flaws, Simulator }
import ./unsteady { BoardClock, Unsteady }

// The nanoseconds in a tick of a chip that keeps to its datasheet.
pub type RealTick = Int where 606_250 <= it <= 643_750

// A sensor on a simulated board.
pub data Robot {
  board: Unsteady,
  sensor: Sensor,
  events: List<Event> = [],  // All that it has read.
  cycle_millis: Int = 20,    // How often its control loop reads the sensor.
  turning_since: Int = 0,    // The true time of `begin_turn`.
}

// The board has been on for `uptime` when the sensor starts. A clock needs some, to go back.
pub fn Robot.new(
  flaws: Flaws = Flaws {},
  settings: Settings = Settings {},
  micros_per_byte: Size = 2,
  clock: BoardClock = BoardClock {},
  uptime: Size = 0,
) -> Robot {
  var board = Unsteady { chip: Simulator(flaws), clock }
  board.chip.micros_per_byte = micros_per_byte
  board.chip.advance(uptime)
  sensor = Sensor.start(edit board, settings)
  Robot { board, sensor }
}

// Its bus takes no time, so that a run lasts exactly as long as it's told to.
pub fn Robot.exact(flaws: Flaws = Flaws {}, settings: Settings = Settings {}) -> Robot {
  Robot(flaws, settings, micros_per_byte: 0)
}

// An exact robot whose match has begun.
pub fn Robot.in_match(
  settings: Settings = Settings {},
  flaws: Flaws = Flaws {},
  heading: Int? = 0,
) -> Robot {
  var robot = Robot.exact(flaws, settings)
  robot.begin_match(heading)
  robot
}

// It lies flat for 3 s, any heading is set, and a run begins.
pub fn Robot.begin_match(edit self, heading: Int? = 0) {
  @run(3000)
  if heading is some(millidegrees) { @sensor.set_heading(millidegrees) }
  @sensor.begin_run()
}

pub fn Robot.chip(self) -> edit Simulator { @board.chip }

pub fn Robot.next(edit self) -> Event? {
  event = try @sensor.next(edit @board)
  @events.push(event)
  event
}

pub fn Robot.read_all(edit self) {
  while @next() is not none {}
}

// Reads one event. If there's none, this much time passes instead.
pub fn Robot.read_or_wait(edit self, micros: Size = 20_000) {
  if @next() is none { @chip().advance(micros) }
}

// Runs its control loop.
pub fn Robot.run(edit self, millis: Int) {
  for _ in 0..millis / @cycle_millis {
    @chip().advance(@cycle_millis * 1000)
    @read_all()
  }
}

// The same, and returns the new events.
pub fn Robot.record(edit self, millis: Int) -> List<Event> {
  earlier = @events.size
  @run(millis)
  copy @events[earlier..]
}

// Tumbles the robot, and puts it down on a side.
pub fn Robot.turn_to(edit self, side: Side) {
  @chip().rotation = [90_000, -40_000, 10_000]
  @run(200)
  @chip().rotation = [0; 3]
  @chip().acceleration = [0; 3]
  @chip().acceleration[Int(side) / 2] = if Int(side) % 2 == 0 { 1_000_000 } else { -1_000_000 }
}

pub fn Robot.rest_on(edit self, side: Side) {
  @turn_to(side)
  @run(2100)
}

// Turns about one of its own axes, and gravity turns with it. It's still turning afterwards.
pub fn Robot.keep_turning(edit self, axis: Int, degrees_a_second: Int, millis: Int) {
  (next, other) = ((axis + 1) % 3, (axis + 2) % 3)
  (a, b) = (F64(@chip().acceleration[next]), F64(@chip().acceleration[other]))
  @chip().rotation = [0; 3]
  @chip().rotation[axis] = degrees_a_second * 1000
  for done in 1..=millis {
    angle = (F64(degrees_a_second * done) / 1000.0).to_radians()
    @chip().acceleration[next] = whole(a * angle.cos() + b * angle.sin())
    @chip().acceleration[other] = whole(b * angle.cos() - a * angle.sin())
    @chip().advance(1000)
    if done % 20 == 0 { @read_all() }
  }
}

// The same, and then stops and is read for 40 ms.
pub fn Robot.turn(edit self, axis: Int, degrees_a_second: Int, millis: Int) {
  @keep_turning(axis, degrees_a_second, millis)
  @stop()
}

pub fn Robot.stop(edit self) {
  @chip().rotation = [0; 3]
  @run(40)
}

pub fn Robot.expect_angles(self, heading: F64, pitch: F64, roll: F64) {
  angles = @sensor.angles()
  expect angles.time == @sensor.latest_time()
  expect is_about(angles.heading, heading)
  expect is_about(angles.pitch, pitch)
  expect is_about(angles.roll, roll) or (roll == 180.0 and is_about(angles.roll, -180.0))
}

pub fn Robot.warning(self) -> Warning? { @sensor.angles().warning }

pub fn whole(number: F64) -> Int { number.round().to_int() else panic("it's in range") }

pub fn is_about(millidegrees: Int, degrees: F64, within: F64 = 0.5) -> Bool {
  (F64(millidegrees) / 1000.0 - degrees).abs() <= within
}
