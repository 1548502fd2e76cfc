import motion { Angles, Event, ReadError, Sample }
import random
import motion/board { Board, Micros }
import motion/simulator { Fault, Flaws, Simulator }
import ./helpers { RealTick, Robot }
import ./unsteady { BoardClock, Jump, Lapse }

const hour = 3_600_000_000
const wrap = 1 << 32

// Turns by 100°, with the jump 5 s after the start, and expects that to 0.1°.
fn Robot.turn_through(edit self, jump: Jump? = none) {
  @begin_turn(10, micros_per_byte: 2)
  @run(2000)
  @board.clock.jump = jump
  @run(8000)
  @end_turn(within_millidegrees: 100)
}

fn untimed(event: Event) -> Event {
  match event {
    :acceleration(sample) => :acceleration(Sample { ..sample, time: 0 })
    :rotation(sample) => :rotation(Sample { ..sample, time: 0 })
    :gap(gap) => :gap(motion.Gap { ..gap, since: 0, time: 0 })
  }
}

// Expects the events of a robot that did the same with a sound clock, at nearly the same times.
fn Robot.expect_like(self, sound: Robot, within: Int = 3000) {
  expect @events.size == sound.events.size
  for at, event in @events {
    expect untimed(event) == untimed(sound.events[at])
    expect (event.time() - sound.events[at].time()).abs() <= within
    if at > 0 { expect event.time() > @events[at - 1].time() }
  }
}

fn Robot.expect_offset(self, offset: Int) { expect (@sensor.clock_offset() - offset).abs() <= 3000 }

fn Robot.has_one_overflow(self) -> Bool {
  @events.filter(event => event is :gap(_)) is [:gap(gap)] and gap.cause is :overflow(_)
}

test "a 32-bit clock that wraps doesn't disturb a turn" {
  var robot = Robot(uptime: wrap - 5_000_000), sound = copy robot
  robot.board.clock.range = wrap
  robot.turn_through()
  sound.turn_through()
  robot.expect_like(sound)
  robot.expect_offset(4_294_967_296)
}

// A pass reads the clock before and after each of its two transfers.
test "a clock that's set or gives a wild reading doesn't disturb a turn, wherever in a pass" {
  (by, is_wild) = each((hour, false), (-hour, false), (wrap, true), (-wrap, true))
  var robot = Robot(uptime: 2 * hour), sound = copy robot
  robot.turn_through(Jump { by, is_wild, after_readings: each(0..4) })
  sound.turn_through()
  robot.expect_like(sound)
  robot.expect_offset(if is_wild { 0 } else { -by })
}

test "a clock that jumps neither moves the heading nor warns of it" {
  var robot = Robot(uptime: 2 * hour)
  robot.begin_turn(100, micros_per_byte: 0)
  robot.run(500)
  robot.board.clock.jump = Jump {
    by: each(hour, -hour),
    is_wild: each(false, true),
    after_readings: each(0..4),
  }

  robot.run(2500)
  robot.end_turn()
}

test "a picture's time is right after a jump, if it has the offset from when it was taken" {
  var robot = Robot(uptime: 2 * hour)
  robot.begin_turn(200, micros_per_byte: 0)
  robot.run(1000)
  taken_at = robot.board.now() + robot.sensor.clock_offset()
  robot.run(40)
  robot.board.clock.jump = Jump { by: each(300_000, -50_000, hour) }
  robot.run(60)
  robot.sensor.set_heading_at(90_000, taken_at)
  angles = robot.sensor.angles()
  expect (angles.heading - 110_000).abs() <= 500 and angles.warning is none
}

test "a clock that's set back in a stall doesn't hide the overflow" {
  var robot = Robot(uptime: 2 * hour)
  robot.run(1000)
  robot.chip().advance(2_000_000)
  var sound = copy robot

  // After the second, it still reads later.
  robot.board.clock.jump = Jump { by: each(-hour, -1_000_000) }
  robot.run(1000)
  sound.run(1000)
  robot.expect_like(sound)
  expect robot.has_one_overflow()
}

test "a slow chip that isn't read for its first minute isn't a jump" {
  var robot = Robot(Flaws { tick_nanos: each(643_750, 644_329) }, uptime: 2 * hour)
  robot.chip().advance(60_000_000)
  robot.run(1000)
  expect robot.has_one_overflow() and robot.sensor.clock_offset() == 0
}

// The ticks can't show this one, since they leave more doubt than that after 0.7 s.
test "a clock that goes back is noticed, even if only a failed transfer saw it ahead" {
  var robot = Robot(uptime: 2 * hour)
  robot.run(1000)
  robot.chip().advance(700_000)
  robot.chip().next_fault = :unplugged
  expect robot.act(:drain) == :no_answer
  var sound = copy robot
  robot.board.clock.error = -30_000
  robot.run(1000)
  sound.run(1000)
  robot.expect_like(sound)
  robot.expect_offset(30_000)
}

test "a jump as the chip starts leaves no trace but the clock's new time" {
  (jump, error) = each(
    (Jump { by: wrap, is_wild: true }, 0),
    (Jump { by: wrap, is_wild: true, after_readings: 1 }, 0),
    (Jump { by: -hour, after_readings: 1 }, -hour),
  )
  var robot = Robot(clock: BoardClock { jump }, uptime: 2 * hour)
  var sound = Robot(uptime: 2 * hour + error)
  robot.run(1000)
  sound.run(1000)
  robot.expect_like(sound, within: 10)
  expect robot.sensor.clock_offset() == 0
}

test "a step forward is a jump just past the limit, and not at it" {
  var robot = Robot(Flaws { tick_nanos: each(606_250, 625_000, 643_750) }, uptime: 2 * hour)
  robot.run(1000)
  by = each(100_000, 103_000)
  robot.board.clock.jump = Jump { by, after_readings: each(0..4) }
  robot.run(1000)
  if by == 100_000 { expect robot.sensor.clock_offset() == 0 } else { robot.expect_offset(-by) }
}

test "a clock that's set back between readings doesn't disturb a turn, though it reads later" {
  var robot = Robot(uptime: 2 * hour), sound = copy robot
  by = each(-1, -1500, -3000, -10_000, -19_000)
  robot.turn_through(Jump { by })
  sound.turn_through()
  robot.expect_like(sound)
  robot.expect_offset(-by)
}

test "the largest jumps can't make the timestamps run out" {
  var robot = Robot(uptime: 2 * hour)
  for _ in 0..2100 {
    robot.chip().brown_out()
    robot.board.clock.error = robot.board.clock.range - 1_000_000 - robot.chip().time
    robot.run(20)
    robot.board.clock.error = -robot.chip().time
    robot.run(20)
  }

  for at in 1..robot.events.size { expect robot.events[at - 1].time() < robot.events[at].time() }
  expect robot.events.count(event => event is :gap(_)) == 2100
}

test "a jump in a transfer that's held up only shows in the offset" {
  var robot = Robot(uptime: 2 * hour)
  robot.run(1000)
  robot.board.hold_up = each((300_000, 0), (0, 300_000))
  var sound = copy robot
  jump = Jump { by: each(hour, -hour), is_wild: each(false, true), after_readings: each(0, 1) }
  robot.board.clock.jump = jump
  robot.run(1000)
  sound.run(1000)
  robot.expect_like(sound)
  robot.expect_offset(-robot.board.clock.error)
}

// The first two readings are for the burst that finds the chip stopped.
test "a jump at a restart only changes how long its gap seems" {
  var robot = Robot(uptime: 2 * hour)
  robot.run(1000)
  robot.chip().brown_out()
  var sound = copy robot
  jump = Jump { by: each(hour, -hour), is_wild: each(false, true), after_readings: each(0..4) }
  robot.board.clock.jump = jump
  robot.run(1000)
  sound.run(1000)

  // From the second pass on, the samples keep pace with the clock.
  shift = robot.board.clock.error + robot.sensor.clock_offset()
  for at in sound.events.size - 500..sound.events.size {
    expect (robot.events[at].time() - shift - sound.events[at].time()).abs() <= 660
  }

  // A wild reading that's too large leaves no trace, and a step back costs at most the stop itself.
  if jump.by < 0 { robot.expect_like(sound, within: 22_000) }
  if jump.by > 0 and jump.is_wild { robot.expect_like(sound, within: 10) }
}

type Soon = Int where 0 <= it < 8
type Action = wait(u16) | stall(u8) | read_some(u8) | drain | fault(Fault) | brown_out

// Returns the failure that ended the reading, if any.
fn Robot.act(edit self, action: Action) -> ReadError? {
  var limit = 0
  match action {
    :wait(micros) => @chip().advance(micros)
    :stall(tenths) => @chip().advance(Int(tenths) * 100_000)
    :read_some(events) => limit = events
    :drain => limit = 2000
    :fault(fault) => @chip().next_fault = fault
    :brown_out => @chip().brown_out()
  }

  for _ in 0..limit {
    event = @next() catch e { return e }
    if event is none { break }
  }

  none
}

// The noise tells one sample from another.
fn noisy(tick_nanos: Int) -> Flaws {
  Flaws { acceleration_noise: 5_000_000, rotation_noise: 900_000, tick_nanos }
}

data AnyJump { by: Micros, is_back: Bool, is_wild: Bool, after_readings: Soon }
type Steps = List<(AnyJump?, Action)> where it.size <= 30

fn AnyJump.jump(self) -> Jump {
  by = if @is_back { -@by } else { @by }
  Jump { by, is_wild: @is_wild, after_readings: @after_readings }
}

test "whatever the clock reads, the samples, gaps and failures are those of a sound clock" (
  at_start: AnyJump?,
  steps: Steps,
  tick_nanos: RealTick,
) {
  var robot =
    Robot(noisy(tick_nanos), clock: BoardClock { jump: at_start?.jump() }, uptime: 2 * hour)
  var sound = Robot(noisy(tick_nanos), uptime: 2 * hour)
  for (jump, action) in steps {
    if jump is some(drawn) { robot.board.clock.jump = drawn.jump() }
    expect robot.act(action) == sound.act(action)
    angles = robot.sensor.angles()
    expect angles.pitch.abs() <= 90_000 and angles.roll.abs() <= 180_000
  }

  robot.expect_like(sound, within: Int.max_value())
}

data Leap { millis: Int where 110 <= it <= 3_600_000, is_back: Bool, is_wild: Bool, after: Soon }
type Leaps = List<Leap> where it.size <= 4

test "timestamps keep the chip's pace through jumps of any size over the limit" (
  leaps: Leaps,
  tick_nanos: RealTick,
) {
  var robot = Robot(noisy(tick_nanos), uptime: 5 * hour)
  robot.run(500)
  var sound = copy robot
  for leap in leaps {
    by = leap.millis * if leap.is_back { -1000 } else { 1000 }
    robot.board.clock.jump = Jump { by, is_wild: leap.is_wild, after_readings: leap.after }
    robot.run(200)
    sound.run(200)
    robot.expect_offset(-robot.board.clock.error)
  }

  robot.expect_like(sound)
}

type Grain = Int where 1 <= it <= 20_000
type HoldUp = Int where 0 <= it <= 2_000_000
type SlowSteps = List<(Action, HoldUp, HoldUp)> where it.size <= 30

test "a sound clock never jumps, however coarse it is and however long a transfer is held up" (
  steps: SlowSteps,
  tick_nanos: RealTick,
  grain: Grain,
) {
  var robot = Robot(Flaws { tick_nanos }, clock: BoardClock { grain })
  for (action, before, after) in steps {
    robot.board.hold_up = (before, after)
    _ = robot.act(action)
    expect robot.sensor.clock_offset() == 0
  }
}

// A match begins, and it starts to turn left.
fn Robot.begin_turn(edit self, degrees_a_second: Int, micros_per_byte: Size) {
  @chip().micros_per_byte = micros_per_byte
  @begin_match()
  @chip().rotation[2] = degrees_a_second * 1000
  @turning_since = @chip().time
}

// Stops, and expects the turn that was really made, with no warning and every sample once.
fn Robot.end_turn(edit self, within_millidegrees: Int = 500) {
  turned = @chip().rotation[2] * (@chip().time - @turning_since) / 1_000_000
  @chip().rotation[2] = 0
  @chip().micros_per_byte = 0
  @run(40)
  angles = @sensor.angles()
  expect (angles.heading - turned).abs() <= within_millidegrees and angles.warning is none
  expect @events.size == @chip().tick / 4 + (@chip().tick + 7) / 8
}

test "one low reading adds no turn, just before a transfer or just after it" {
  var robot = Robot(uptime: 2 * hour)
  robot.begin_turn(200, micros_per_byte: each(0, 2))
  robot.run(1000)
  by = each(-10_000, -65_536, -99_000)
  robot.board.clock.jump = Jump { by, is_wild: true, after_readings: each(1, 0) }
  robot.run(1000)
  robot.end_turn()
  robot.expect_offset(0)
}

test "a low reading in every second doesn't add up" {
  var robot = Robot(uptime: 2 * hour)
  robot.begin_turn(200, micros_per_byte: each(0, 2))
  for _ in 0..10 {
    robot.board.clock.jump = Jump { by: -65_536, is_wild: true, after_readings: 1 }
    robot.run(1000)
  }

  robot.end_turn()
  robot.expect_offset(0)
}

// A length of time that's drawn in two parts, so that every order of magnitude comes up. It's from
// `least` microseconds to about a millisecond that's doubled `most` times.
data Spread<least, most> {
  digits: Int where least <= it <= 999,
  doublings: Int where 0 <= it <= most,
}

fn Spread.micros(self) -> Size { @digits << @doublings }

// A reading that's too low, by up to over an hour.
data Dip { depth: Spread<1, 22>, after: Soon }

fn Dip.jump(self) -> Jump {
  Jump { by: -@depth.micros(), is_wild: true, after_readings: @after }
}

type Dips = List<(Dip, Action, (HoldUp, HoldUp)?, (HoldUp, HoldUp)?)> where it.size <= 12

test "lone low readings leave no trace, whatever their size and whenever they come" (
  at_start: Dip?,
  dips: Dips,
  tick_nanos: RealTick,
) {
  var robot =
    Robot(Flaws { tick_nanos }, clock: BoardClock { jump: at_start?.jump() }, uptime: 2 * hour)
  robot.run(200)
  for (dip, action, hold_up, write_hold_up) in dips {
    robot.board.hold_up = hold_up else (0, 0)
    robot.board.write_hold_up = write_hold_up else (0, 0)
    _ = robot.act(action)
    robot.board.clock.jump = dip.jump()
    for _ in 0..6 {
      _ = robot.act(:wait(20_000))
      _ = robot.act(:drain)
    }

    // So the timestamps have gained nothing on the true time, and lost nothing.
    robot.run(40)
    expect robot.sensor.clock_offset() == 0
    expect 0 <= robot.chip().time - robot.sensor.latest_time() <= 4000
  }
}

type FewDips = List<Dip> where it.size <= 8

test "a low reading leaves no trace on a coarse clock either" (dips: FewDips, grain: Grain) {
  var robot = Robot(clock: BoardClock { grain }, uptime: 2 * hour)
  robot.cycle_millis = 7
  robot.chip().micros_per_byte = 0
  for dip in dips {
    robot.board.clock.jump = dip.jump()
    robot.run(200)
    expect robot.sensor.clock_offset() == 0
  }
}

test "a clock that stands still loses no turn, and adds none if it returns to the true time" {
  var robot = Robot(uptime: 2 * hour)
  robot.begin_turn(100, micros_per_byte: each(0, 2))
  robot.run(1000)
  micros = each(1_000_000, 60_000)
  returns_after = each(none, some(0))
  robot.board.clock.lapse = Lapse { from: robot.chip().time, micros, returns_after }
  robot.run(2000)
  robot.end_turn()
  robot.expect_offset(if returns_after is none { micros } else { 0 })
}

test "a clock that stops for good loses no turn" {
  var robot = Robot(uptime: 2 * hour)
  robot.begin_turn(100, micros_per_byte: each(0, 2))
  robot.run(1000)
  robot.board.clock.lapse = Lapse { from: robot.chip().time, micros: hour }
  robot.run(each(2000, 60_000))
  robot.end_turn()
}

test "the end of a stop that's too short to find isn't a return from an earlier one" {
  var robot = Robot(uptime: 2 * hour)
  robot.begin_turn(100, micros_per_byte: 0)
  robot.board.clock.lapse = Lapse { from: robot.chip().time, micros: 30_000 }
  robot.run(1000)
  robot.board.clock.error = -30_000
  robot.board.clock.lapse = Lapse { from: robot.chip().time, micros: 20_000, returns_after: 0 }
  robot.run(1000)
  robot.end_turn()
  robot.expect_offset(30_000)
}

test "a clock at half speed loses little of a turn" {
  var robot = Robot(uptime: 2 * hour)
  robot.cycle_millis = each(5, 20)
  robot.begin_turn(100, micros_per_byte: each(0, 2))
  robot.board.clock.lapse = Lapse { from: robot.chip().time, micros: hour, percent: 50 }
  robot.run(10_000)
  robot.end_turn(within_millidegrees: 55_000)
}

test "a clock that runs fast makes a turn that much larger, with no warning" {
  var robot = Robot(uptime: 2 * hour)
  robot.begin_turn(100, micros_per_byte: 0)
  robot.board.clock.lapse = Lapse { from: robot.chip().time, micros: hour, percent: 110 }
  robot.run(3000)
  angles = robot.sensor.angles()
  expect (angles.heading - 330_000).abs() <= 500 and angles.warning is none
  expect robot.sensor.clock_offset() == 0
}

test "a clock that counts in steps loses little of a turn" {
  (grain, within_millidegrees) = each((200_000, 55_000), (1000, 1000), (10_000, 1000))
  var robot = Robot(clock: BoardClock { grain })
  robot.begin_turn(100, micros_per_byte: each(0, 2))
  robot.run(10_000)
  robot.end_turn(within_millidegrees)
}

type Cycle = Int where 1 <= it <= 20
type UnderASecond = Int where 0 <= it < 1_000_000

// A stop of up to 2 s.
data Stop { at: UnderASecond, length: Spread<1, 11> }

// Runs until a second after the clock has started again.
fn Robot.run_through(edit self, stop: Stop, returns_after: UnderASecond?) {
  from = @chip().time + stop.at
  @board.clock.lapse = Lapse { from, micros: stop.length.micros(), returns_after }
  @run((stop.at + stop.length.micros()) / 1000 + 1100)
}

type Stops = List<(Stop, UnderASecond?)> where it.size <= 3

test "stops that the clock returns from, at once or later, leave the turn as it really was" (
  stops: Stops,
  cycle_millis: Cycle,
  is_bus_instant: Bool,
  tick_nanos: RealTick,
) {
  var robot = Robot(Flaws { tick_nanos }, uptime: 2 * hour)
  robot.cycle_millis = cycle_millis
  robot.begin_turn(100, micros_per_byte: if is_bus_instant { 0 } else { 2 })
  for (stop, delay) in stops {
    robot.run_through(stop, returns_after: delay else 0)
    robot.expect_offset(0)
  }

  robot.end_turn()
}

test "a stop that the clock runs on from costs no turn, unless it's too short to find" (
  stop: Stop,
  cycle_millis: Cycle,
  is_bus_instant: Bool,
  tick_nanos: RealTick,
) {
  var robot = Robot(Flaws { tick_nanos }, uptime: 2 * hour)
  robot.cycle_millis = cycle_millis
  robot.begin_turn(100, micros_per_byte: if is_bus_instant { 0 } else { 2 })
  robot.run_through(stop, returns_after: none)

  // On a bus that takes no time, the clock is never seen to step by less than a cycle.
  is_found = stop.length.micros() > 3000 + if is_bus_instant { cycle_millis * 1100 } else { 0 }
  robot.end_turn(within_millidegrees: 500 + if is_found { 0 } else { stop.length.micros() / 10 })
  if is_found { robot.expect_offset(stop.length.micros()) }
}

type Percent = Int where 0 <= it < 100
type LongStep = Int where 100_000 < it <= 3_000_000
type PoorClock = slow(Percent) | slows_down(Percent) | stepping(LongStep)

test "no slow clock, and none that counts in long steps, costs much over 5% of a turn" (
  poor: PoorClock,
  uptime: UnderASecond,
  cycle_millis: Cycle,
  is_bus_instant: Bool,
) {
  lapse = if poor is :slow(percent) { Lapse { from: 0, micros: hour, percent } } else { none }
  grain = if poor is :stepping(step) { step } else { 1 }
  var robot = Robot(clock: BoardClock { grain, lapse }, uptime: uptime)
  robot.cycle_millis = cycle_millis
  robot.begin_turn(100, micros_per_byte: if is_bus_instant { 0 } else { 2 })
  if poor is :slows_down(percent) {
    robot.board.clock.lapse = Lapse { from: robot.chip().time, micros: hour, percent }
  }

  robot.run(3000)
  robot.end_turn(within_millidegrees: 16_500)
}

// A digest of a long story's timestamps, but for the gaps of its restarts.
fn timestamps_with(grain: Int) -> Int {
  var robot = Robot(noisy(640_000), clock: BoardClock { grain }), rng = random.new(7), digest = 0
  for _ in 0..1500 {
    match rng.below(60) {
      0 => robot.chip().brown_out()
      1 => robot.chip().advance(rng.below(2_000_000))
      2 => robot.board.hold_up = (rng.below(200_000), rng.below(200_000))
      3 => robot.board.write_hold_up = (rng.below(400_000), 0)
      4 => robot.board.write_hold_up = (0, rng.below(400_000))
      else => robot.chip().advance(rng.below(30_000))
    }

    _ = robot.act(:drain)
  }

  for event in robot.events {
    if event is :gap(gap) and gap.cause is :restart { continue }
    digest = (digest * 31 + event.time()) % 1_000_000_007
  }

  digest
}

// Riding out a poor clock mustn't change what a sound one gives, even if it's coarse.
test timestamps_with {
  1       => 312_587_469
  1000    => 340_440_902
  10_000  => 392_910_436
  100_000 => 962_200_119
}

// Gives a sighting of 0 from this long after the chip last started.
fn Robot.sight(edit self, after_start: Int) -> Angles {
  @sensor.set_heading_at(0, @chip().started_at + after_start + @sensor.clock_offset())
  @sensor.angles()
}

test "a sighting from before a held-up restart has a gap, and one from after it is sound" {
  var robot = Robot(uptime: 2 * hour)
  robot.begin_turn(200, micros_per_byte: 0)
  robot.run(1000)
  robot.chip().brown_out()
  robot.board.write_hold_up = (400_000, 0)
  robot.run(20)
  robot.run(100)
  expect robot.sight(-180_000).warning == :gap
  expect robot.sight(-5000).warning == :gap
  angles = robot.sight(50_000)
  expect (angles.heading - 10_000).abs() <= 500 and angles.warning is none
}

// The first read after the restart may be late, and either transfer may be held up at either end.
data Restart {
  write_hold_up: (Stretch, Stretch),
  hold_up: (Stretch, Stretch)?,
  pause: Stretch,
  fault: Fault?,
}

type Stretch = Spread<0, 9>  // Up to 0.5 s.
type Restarts = List<(Restart, Stretch)> where it.size <= 3

test "no heading from before the chip started again is sound, and soon after they all are" (
  restarts: Restarts,
  tick_nanos: RealTick,
  is_bus_instant: Bool,
) {
  var robot = Robot(Flaws { tick_nanos }, uptime: 2 * hour)
  robot.begin_turn(200, micros_per_byte: if is_bus_instant { 0 } else { 2 })
  for (restart, age) in restarts {
    robot.chip().brown_out()
    robot.chip().next_fault = restart.fault
    (before, after) = restart.write_hold_up
    robot.board.write_hold_up = (before.micros(), after.micros())
    started_at = robot.chip().started_at
    var has_restarted = false
    while not has_restarted {
      robot.chip().advance(1000)
      _ = robot.act(:read_some(1))
      has_restarted = robot.chip().started_at != started_at
    }

    if restart.hold_up is some((first, second)) {
      robot.board.hold_up = (first.micros(), second.micros())
    }

    robot.chip().advance(restart.pause.micros())
    start = robot.chip().started_at
    written = start + after.micros()
    while robot.sensor.latest_time() < written + 30_000 {
      latest = robot.sensor.latest_time()
      for time in [start - 1, start - 1 - age.micros(), latest] {
        if time >= start or not (latest - 500_000 <= time <= latest) { continue }
        expect robot.sight(time - start).warning == :gap
      }

      robot.read_or_wait(micros: 5000)
    }

    // An overflow, from a long wait, would be a gap of its own.
    has_overflowed = robot.chip().time - start > 800_000
    if not has_overflowed { expect robot.sight(written + 5000 - start).warning is none }
    robot.run(40)
  }
}
