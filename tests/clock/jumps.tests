// A clock that wraps, is set or gives a wild reading.

import motion/board { Micros }
import motion/simulator { Flaws }
import ../helpers { Action, RealTick, Robot, Soon, hour, noisy }
import ../unsteady { BoardClock, Jump }

const wrap = 1 << 32

// Turns by 100°, with the jump 5 s after the start, and expects that to 0.1°.
fn Robot.turn_through(edit self, jump: Jump? = none) {
  @begin_turn(10, micros_per_byte: 2)
  @run(2000)
  @board.clock.jump = jump
  @run(8000)
  @end_turn(within_millidegrees: 100)
}

test "a 32-bit clock that wraps doesn't disturb a turn" {
  var robot = Robot(uptime: wrap - 5_000_000), sound = copy robot
  robot.board.clock.range = wrap
  robot.turn_through()
  sound.turn_through()
  robot.expect_like(sound)
  robot.expect_offset(4_294_967_296)
}

// A pass reads the clock before and after each of its two transfers.
test "a clock that's set or gives a wild reading doesn't disturb a turn, wherever in a pass" {
  (by, is_wild) = each((hour, false), (-hour, false), (wrap, true), (-wrap, true))
  var robot = Robot(uptime: 2 * hour), sound = copy robot
  robot.turn_through(Jump { by, is_wild, after_readings: each(0..4) })
  sound.turn_through()
  robot.expect_like(sound)
  robot.expect_offset(if is_wild { 0 } else { -by })
}

test "a clock that jumps neither moves the heading nor warns of it" {
  var robot = Robot(uptime: 2 * hour)
  robot.begin_turn(100, micros_per_byte: 0)
  robot.run(500)
  robot.board.clock.jump = Jump {
    by: each(hour, -hour),
    is_wild: each(false, true),
    after_readings: each(0..4),
  }

  robot.run(2500)
  robot.end_turn()
}

test "a picture's time is right after a jump, if it has the offset from when it was taken" {
  var robot = Robot(uptime: 2 * hour)
  robot.begin_turn(200, micros_per_byte: 0)
  robot.run(1000)
  taken_at = robot.board.now() + robot.sensor.clock_offset()
  robot.run(40)
  robot.board.clock.jump = Jump { by: each(300_000, -50_000, hour) }
  robot.run(60)
  robot.sensor.set_heading_at(90_000, taken_at)
  robot.expect_angles(110.0, 0.0, 0.0)
  expect robot.warning() is none
}

test "a clock that's set back in a stall doesn't hide the overflow" {
  var robot = Robot(uptime: 2 * hour)
  robot.run(1000)
  robot.chip().advance(2_000_000)
  var sound = copy robot

  // After the second, it still reads later.
  robot.board.clock.jump = Jump { by: each(-hour, -1_000_000) }
  robot.run(1000)
  sound.run(1000)
  robot.expect_like(sound)
  expect robot.has_one_overflow()
}

// The ticks can't show this one, since they leave more doubt than that after 0.7 s.
test "a clock that goes back is noticed, even if only a failed transfer saw it ahead" {
  var robot = Robot(uptime: 2 * hour)
  robot.run(1000)
  robot.chip().advance(700_000)
  robot.chip().next_fault = :unplugged
  expect robot.act(:drain) == :no_answer
  var sound = copy robot
  robot.board.clock.error = -30_000
  robot.run(1000)
  sound.run(1000)
  robot.expect_like(sound)
  robot.expect_offset(30_000)
}

test "a jump as the chip starts leaves no trace but the clock's new time" {
  (jump, error) = each(
    (Jump { by: wrap, is_wild: true }, 0),
    (Jump { by: wrap, is_wild: true, after_readings: 1 }, 0),
    (Jump { by: -hour, after_readings: 1 }, -hour),
  )
  var robot = Robot(clock: BoardClock { jump }, uptime: 2 * hour)
  var sound = Robot(uptime: 2 * hour + error)
  robot.run(1000)
  sound.run(1000)
  robot.expect_like(sound, within: 10)
  expect robot.sensor.clock_offset() == 0
}

test "a step forward is a jump just past the limit, and not at it" {
  var robot = Robot(Flaws { tick_nanos: each(606_250, 625_000, 643_750) }, uptime: 2 * hour)
  robot.run(1000)
  by = each(100_000, 103_000)
  robot.board.clock.jump = Jump { by, after_readings: each(0..4) }
  robot.run(1000)
  if by == 100_000 { expect robot.sensor.clock_offset() == 0 } else { robot.expect_offset(-by) }
}

test "a clock that's set back between readings doesn't disturb a turn, though it reads later" {
  var robot = Robot(uptime: 2 * hour), sound = copy robot
  by = each(-1, -1500, -3000, -10_000, -19_000)
  robot.turn_through(Jump { by })
  sound.turn_through()
  robot.expect_like(sound)
  robot.expect_offset(-by)
}

test "the largest jumps can't make the timestamps run out" {
  var robot = Robot(uptime: 2 * hour)
  for _ in 0..2100 {
    robot.chip().brown_out()
    robot.board.clock.error = robot.board.clock.range - 1_000_000 - robot.chip().time
    robot.run(20)
    robot.board.clock.error = -robot.chip().time
    robot.run(20)
  }

  for at in 1..robot.events.size { expect robot.events[at - 1].time() < robot.events[at].time() }
  expect robot.events.count(event => event is :gap(_)) == 2100
}

test "a jump in a transfer that's held up only shows in the offset" {
  var robot = Robot(uptime: 2 * hour)
  robot.run(1000)
  robot.board.hold_up = each((300_000, 0), (0, 300_000))
  var sound = copy robot
  jump = Jump { by: each(hour, -hour), is_wild: each(false, true), after_readings: each(0, 1) }
  robot.board.clock.jump = jump
  robot.run(1000)
  sound.run(1000)
  robot.expect_like(sound)
  robot.expect_offset(-robot.board.clock.error)
}

// The first two readings are for the burst that finds the chip stopped.
test "a jump at a restart only changes how long its gap seems" {
  var robot = Robot(uptime: 2 * hour)
  robot.run(1000)
  robot.chip().brown_out()
  var sound = copy robot
  jump = Jump { by: each(hour, -hour), is_wild: each(false, true), after_readings: each(0..4) }
  robot.board.clock.jump = jump
  robot.run(1000)
  sound.run(1000)

  // From the second pass on, the samples keep pace with the clock.
  shift = robot.board.clock.error + robot.sensor.clock_offset()
  for at in sound.events.size - 500..sound.events.size {
    expect (robot.events[at].time() - shift - sound.events[at].time()).abs() <= 660
  }

  // A wild reading that's too large leaves no trace, and a step back costs at most the stop itself.
  if jump.by < 0 { robot.expect_like(sound, within: 22_000) }
  if jump.by > 0 and jump.is_wild { robot.expect_like(sound, within: 10) }
}

data AnyJump { by: Micros, is_back: Bool, is_wild: Bool, after_readings: Soon }

type Steps = List<(AnyJump?, Action)> where it.size <= 30

fn AnyJump.jump(self) -> Jump {
  by = if @is_back { -@by } else { @by }
  Jump { by, is_wild: @is_wild, after_readings: @after_readings }
}

test "whatever the clock reads, the samples, gaps and failures are those of a sound clock" (
  at_start: AnyJump?,
  steps: Steps,
  tick_nanos: RealTick,
) {
  var robot =
    Robot(noisy(tick_nanos), clock: BoardClock { jump: at_start?.jump() }, uptime: 2 * hour)
  var sound = Robot(noisy(tick_nanos), uptime: 2 * hour)
  for (jump, action) in steps {
    if jump is some(drawn) { robot.board.clock.jump = drawn.jump() }
    expect robot.act(action) == sound.act(action)
    angles = robot.sensor.angles()
    expect angles.pitch.abs() <= 90_000 and angles.roll.abs() <= 180_000
  }

  robot.expect_like(sound, within: Int.max_value())
}

data Leap { millis: Int where 110 <= it <= 3_600_000, is_back: Bool, is_wild: Bool, after: Soon }

type Leaps = List<Leap> where it.size <= 4

test "timestamps keep the chip's pace through jumps of any size over the limit" (
  leaps: Leaps,
  tick_nanos: RealTick,
) {
  var robot = Robot(noisy(tick_nanos), uptime: 5 * hour)
  robot.run(500)
  var sound = copy robot
  for leap in leaps {
    by = leap.millis * if leap.is_back { -1000 } else { 1000 }
    robot.board.clock.jump = Jump { by, is_wild: leap.is_wild, after_readings: leap.after }
    robot.run(200)
    sound.run(200)
    robot.expect_offset(-robot.board.clock.error)
  }

  robot.expect_like(sound)
}
