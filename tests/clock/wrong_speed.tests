// A clock that runs slow or fast, or counts in long steps.

import ../helpers { Cycle, Robot, UnderASecond, hour }
import ../unsteady { BoardClock, Lapse }

test "a clock at half speed loses little of a turn" {
  var robot = Robot(uptime: 2 * hour)
  robot.cycle_millis = each(5, 20)
  robot.begin_turn(100, micros_per_byte: each(0, 2))
  robot.board.clock.lapse = Lapse { from: robot.chip().time, micros: hour, percent: 50 }
  robot.run(10_000)
  robot.end_turn(within_millidegrees: 55_000)
}

test "a clock that runs fast makes a turn that much larger, with no warning" {
  var robot = Robot(uptime: 2 * hour)
  robot.begin_turn(100, micros_per_byte: 0)
  robot.board.clock.lapse = Lapse { from: robot.chip().time, micros: hour, percent: 110 }
  robot.run(3000)
  robot.expect_angles(330.0, 0.0, 0.0)
  expect robot.warning() is none
  expect robot.sensor.clock_offset() == 0
}

test "a clock that counts in steps loses little of a turn" {
  (grain, within_millidegrees) = each((200_000, 55_000), (1000, 1000), (10_000, 1000))
  var robot = Robot(clock: BoardClock { grain })
  robot.begin_turn(100, micros_per_byte: each(0, 2))
  robot.run(10_000)
  robot.end_turn(within_millidegrees)
}

type Percent = Int where 0 <= it < 100
type LongStep = Int where 100_000 < it <= 3_000_000
type PoorClock = slow(Percent) | slows_down(Percent) | stepping(LongStep)

test "no slow clock, and none that counts in long steps, costs much over 5% of a turn" (
  poor: PoorClock,
  uptime: UnderASecond,
  cycle_millis: Cycle,
  is_bus_instant: Bool,
) {
  lapse = if poor is :slow(percent) { Lapse { from: 0, micros: hour, percent } } else { none }
  grain = if poor is :stepping(step) { step } else { 1 }
  var robot = Robot(clock: BoardClock { grain, lapse }, uptime: uptime)
  robot.cycle_millis = cycle_millis
  robot.begin_turn(100, micros_per_byte: if is_bus_instant { 0 } else { 2 })
  if poor is :slows_down(percent) {
    robot.board.clock.lapse = Lapse { from: robot.chip().time, micros: hour, percent }
  }

  robot.run(3000)
  robot.end_turn(within_millidegrees: 16_500)
}
