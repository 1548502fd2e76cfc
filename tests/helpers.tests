// What the tests share: values to draw, a robot to drive, and ways to check it.

import motion { Event, Gap, ReadError, Sample, Sensor, Settings, Side, Warning }
import motion/simulator { Fault, Flaws, Simulator }
import ./unsteady { BoardClock, Unsteady }

pub const hour = 3_600_000_000  // In microseconds.

// The nanoseconds in a tick of a chip that keeps to its datasheet.
pub type RealTick = Int where 606_250 <= it <= 643_750

pub type Soon = Int where 0 <= it < 8             // A number of readings of the clock.
pub type Grain = Int where 1 <= it <= 20_000      // A sound clock's step.
pub type HoldUp = Int where 0 <= it <= 2_000_000  // Of a transfer.
pub type Cycle = Int where 1 <= it <= 20          // Of the control loop, in milliseconds.
pub type UnderASecond = Int where 0 <= it < 1_000_000

// A length of time that's drawn in two parts, so that every order of magnitude comes up. It's from
// `least` microseconds to about a millisecond that's doubled `most` times.
pub data Spread<least, most> {
  digits: Int where least <= it <= 999,
  doublings: Int where 0 <= it <= most,
}

pub fn Spread.micros(self) -> Size { @digits << @doublings }

// The noise tells one sample from another.
pub fn noisy(tick_nanos: Int) -> Flaws {
  Flaws { acceleration_noise: 5_000_000, rotation_noise: 900_000, tick_nanos }
}

// A sensor on a simulated board.
pub data Robot {
  board: Unsteady,
  sensor: Sensor,
  events: List<Event> = [],  // All that it has read.
  cycle_millis: Int = 20,    // How often its control loop reads the sensor.
  turning_since: Int = 0,    // The true time of `begin_turn`.
}

// The board has been on for `uptime` when the sensor starts. A clock needs some, to go back.
pub fn Robot.new(
  flaws: Flaws = Flaws {},
  settings: Settings = Settings {},
  micros_per_byte: Size = 2,
  clock: BoardClock = BoardClock {},
  uptime: Size = 0,
) -> Robot {
  var board = Unsteady { chip: Simulator(flaws), clock }
  board.chip.micros_per_byte = micros_per_byte
  board.chip.advance(uptime)
  sensor = Sensor.start(edit board, settings)
  Robot { board, sensor }
}

// Its bus takes no time, so that a run lasts exactly as long as it's told to.
pub fn Robot.exact(flaws: Flaws = Flaws {}, settings: Settings = Settings {}) -> Robot {
  Robot(flaws, settings, micros_per_byte: 0)
}

// An exact robot whose match has begun.
pub fn Robot.in_match(
  settings: Settings = Settings {},
  flaws: Flaws = Flaws {},
  heading: Int? = 0,
) -> Robot {
  var robot = Robot.exact(flaws, settings)
  robot.begin_match(heading)
  robot
}

// It lies flat for 3 s, any heading is set, and a run begins.
pub fn Robot.begin_match(edit self, heading: Int? = 0) {
  @run(3000)
  if heading is some(millidegrees) { @sensor.set_heading(millidegrees) }
  @sensor.begin_run()
}

pub fn Robot.chip(self) -> edit Simulator { @board.chip }

pub fn Robot.next(edit self) -> Event? {
  event = try @sensor.next(edit @board)
  @events.push(event)
  event
}

pub fn Robot.read_all(edit self) {
  while @next() is not none {}
}

// Reads one event. If there's none, this much time passes instead.
pub fn Robot.read_or_wait(edit self, micros: Size = 20_000) {
  if @next() is none { @chip().advance(micros) }
}

// Runs its control loop.
pub fn Robot.run(edit self, millis: Int) {
  for _ in 0..millis / @cycle_millis {
    @chip().advance(@cycle_millis * 1000)
    @read_all()
  }
}

// The same, and returns the new events.
pub fn Robot.record(edit self, millis: Int) -> List<Event> {
  earlier = @events.size
  @run(millis)
  copy @events[earlier..]
}

pub type Action = wait(u16) | stall(u8) | read_some(u8) | drain | fault(Fault) | brown_out

// Returns the failure that ended the reading, if any.
pub fn Robot.act(edit self, action: Action) -> ReadError? {
  var limit = 0
  match action {
    :wait(micros) => @chip().advance(micros)
    :stall(tenths) => @chip().advance(Int(tenths) * 100_000)
    :read_some(events) => limit = events
    :drain => limit = 2000
    :fault(fault) => @chip().next_fault = fault
    :brown_out => @chip().brown_out()
  }

  for _ in 0..limit {
    event = @next() catch e { return e }
    if event is none { break }
  }

  none
}

// Tumbles the robot, and puts it down on a side.
pub fn Robot.turn_to(edit self, side: Side) {
  @chip().rotation = [90_000, -40_000, 10_000]
  @run(200)
  @chip().rotation = [0; 3]
  @chip().acceleration = [0; 3]
  @chip().acceleration[Int(side) / 2] = if Int(side) % 2 == 0 { 1_000_000 } else { -1_000_000 }
}

pub fn Robot.rest_on(edit self, side: Side) {
  @turn_to(side)
  @run(2100)
}

// Turns about one of its own axes, and gravity turns with it. It's still turning afterwards.
pub fn Robot.keep_turning(edit self, axis: Int, degrees_a_second: Int, millis: Int) {
  (next, other) = ((axis + 1) % 3, (axis + 2) % 3)
  (a, b) = (F64(@chip().acceleration[next]), F64(@chip().acceleration[other]))
  @chip().rotation = [0; 3]
  @chip().rotation[axis] = degrees_a_second * 1000
  for done in 1..=millis {
    angle = (F64(degrees_a_second * done) / 1000.0).to_radians()
    @chip().acceleration[next] = whole(a * angle.cos() + b * angle.sin())
    @chip().acceleration[other] = whole(b * angle.cos() - a * angle.sin())
    @chip().advance(1000)
    if done % 20 == 0 { @read_all() }
  }
}

// The same, and then stops and is read for 40 ms.
pub fn Robot.turn(edit self, axis: Int, degrees_a_second: Int, millis: Int) {
  @keep_turning(axis, degrees_a_second, millis)
  @stop()
}

pub fn Robot.stop(edit self) {
  @chip().rotation = [0; 3]
  @run(40)
}

// A match begins, and it starts to turn left.
pub fn Robot.begin_turn(edit self, degrees_a_second: Int, micros_per_byte: Size) {
  @chip().micros_per_byte = micros_per_byte
  @begin_match()
  @chip().rotation[2] = degrees_a_second * 1000
  @turning_since = @chip().time
}

// Stops, and expects the turn that was really made, with no warning and every sample once.
pub fn Robot.end_turn(edit self, within_millidegrees: Int = 500) {
  turned = @chip().rotation[2] * (@chip().time - @turning_since) / 1_000_000
  @chip().rotation[2] = 0
  @chip().micros_per_byte = 0
  @run(40)
  angles = @sensor.angles()
  expect (angles.heading - turned).abs() <= within_millidegrees and angles.warning is none
  expect @events.size == @chip().tick / 4 + (@chip().tick + 7) / 8
}

pub fn Robot.expect_angles(self, heading: F64, pitch: F64, roll: F64) {
  angles = @sensor.angles()
  expect angles.time == @sensor.latest_time()
  expect is_about(angles.heading, heading)
  expect is_about(angles.pitch, pitch)
  expect is_about(angles.roll, roll) or (roll == 180.0 and is_about(angles.roll, -180.0))
}

pub fn Robot.warning(self) -> Warning? { @sensor.angles().warning }

pub fn Robot.expect_offset(self, offset: Int) {
  expect (@sensor.clock_offset() - offset).abs() <= 3000
}

// Expects the events of a robot that did the same with a sound clock, at nearly the same times.
pub fn Robot.expect_like(self, sound: Robot, within: Int = 3000) {
  expect @events.size == sound.events.size
  for at, event in @events {
    expect untimed(event) == untimed(sound.events[at])
    expect (event.time() - sound.events[at].time()).abs() <= within
    if at > 0 { expect event.time() > @events[at - 1].time() }
  }
}

fn untimed(event: Event) -> Event {
  match event {
    :acceleration(sample) => :acceleration(Sample { ..sample, time: 0 })
    :rotation(sample) => :rotation(Sample { ..sample, time: 0 })
    :gap(gap) => :gap(Gap { ..gap, since: 0, time: 0 })
  }
}

pub fn Robot.has_one_overflow(self) -> Bool {
  @events.filter(event => event is :gap(_)) is [:gap(gap)] and gap.cause is :overflow(_)
}

pub fn whole(number: F64) -> Int { number.round().to_int() else panic("it's in range") }

pub fn is_about(millidegrees: Int, degrees: F64, within: F64 = 0.5) -> Bool {
  (F64(millidegrees) / 1000.0 - degrees).abs() <= within
}
