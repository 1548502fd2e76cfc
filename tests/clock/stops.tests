// A clock that stands still, and then runs on or returns to the true time.

import motion/simulator { Flaws }
import ../helpers { Cycle, RealTick, Robot, Spread, UnderASecond, hour }
import ../unsteady { Lapse }

test "a clock that stands still loses no turn, and adds none if it returns to the true time" {
  var robot = Robot(uptime: 2 * hour)
  robot.begin_turn(100, micros_per_byte: each(0, 2))
  robot.run(1000)
  micros = each(1_000_000, 60_000)
  returns_after = each(none, some(0))
  robot.board.clock.lapse = Lapse { from: robot.chip().time, micros, returns_after }
  robot.run(2000)
  robot.end_turn()
  robot.expect_offset(if returns_after is none { micros } else { 0 })
}

test "a clock that stops for good loses no turn" {
  var robot = Robot(uptime: 2 * hour)
  robot.begin_turn(100, micros_per_byte: each(0, 2))
  robot.run(1000)
  robot.board.clock.lapse = Lapse { from: robot.chip().time, micros: hour }
  robot.run(each(2000, 60_000))
  robot.end_turn()
}

test "the end of a stop that's too short to find isn't a return from an earlier one" {
  var robot = Robot(uptime: 2 * hour)
  robot.begin_turn(100, micros_per_byte: 0)
  robot.board.clock.lapse = Lapse { from: robot.chip().time, micros: 30_000 }
  robot.run(1000)
  robot.board.clock.error = -30_000
  robot.board.clock.lapse = Lapse { from: robot.chip().time, micros: 20_000, returns_after: 0 }
  robot.run(1000)
  robot.end_turn()
  robot.expect_offset(30_000)
}

// A stop of up to 2 s.
data Stop { at: UnderASecond, length: Spread<1, 11> }

// Runs until a second after the clock has started again.
fn Robot.run_through(edit self, stop: Stop, returns_after: UnderASecond?) {
  from = @chip().time + stop.at
  @board.clock.lapse = Lapse { from, micros: stop.length.micros(), returns_after }
  @run((stop.at + stop.length.micros()) / 1000 + 1100)
}

type Stops = List<(Stop, UnderASecond?)> where it.size <= 3

test "stops that the clock returns from, at once or later, leave the turn as it really was" (
  stops: Stops,
  cycle_millis: Cycle,
  is_bus_instant: Bool,
  tick_nanos: RealTick,
) {
  var robot = Robot(Flaws { tick_nanos }, uptime: 2 * hour)
  robot.cycle_millis = cycle_millis
  robot.begin_turn(100, micros_per_byte: if is_bus_instant { 0 } else { 2 })
  for (stop, delay) in stops {
    robot.run_through(stop, returns_after: delay else 0)
    robot.expect_offset(0)
  }

  robot.end_turn()
}

test "a stop that the clock runs on from costs no turn, unless it's too short to find" (
  stop: Stop,
  cycle_millis: Cycle,
  is_bus_instant: Bool,
  tick_nanos: RealTick,
) {
  var robot = Robot(Flaws { tick_nanos }, uptime: 2 * hour)
  robot.cycle_millis = cycle_millis
  robot.begin_turn(100, micros_per_byte: if is_bus_instant { 0 } else { 2 })
  robot.run_through(stop, returns_after: none)

  // On a bus that takes no time, the clock is never seen to step by less than a cycle.
  is_found = stop.length.micros() > 3000 + if is_bus_instant { cycle_millis * 1100 } else { 0 }
  robot.end_turn(within_millidegrees: 500 + if is_found { 0 } else { stop.length.micros() / 10 })
  if is_found { robot.expect_offset(stop.length.micros()) }
}
