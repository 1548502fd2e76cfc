// A lone reading of the clock that's too low leaves no trace.

import motion/simulator { Flaws }
import ../helpers { Action, Grain, HoldUp, RealTick, Robot, Soon, Spread, hour }
import ../unsteady { BoardClock, Jump }

test "one low reading adds no turn, just before a transfer or just after it" {
  var robot = Robot(uptime: 2 * hour)
  robot.begin_turn(200, micros_per_byte: each(0, 2))
  robot.run(1000)
  by = each(-10_000, -65_536, -99_000)
  robot.board.clock.jump = Jump { by, is_wild: true, after_readings: each(1, 0) }
  robot.run(1000)
  robot.end_turn()
  robot.expect_offset(0)
}

test "a low reading in every second doesn't add up" {
  var robot = Robot(uptime: 2 * hour)
  robot.begin_turn(200, micros_per_byte: each(0, 2))
  for _ in 0..10 {
    robot.board.clock.jump = Jump { by: -65_536, is_wild: true, after_readings: 1 }
    robot.run(1000)
  }

  robot.end_turn()
  robot.expect_offset(0)
}

// The transfer took longer than the reading is low by, so the clock doesn't seem to go back.
test "a low reading after a slow transfer is taken again" {
  var robot = Robot(uptime: 2 * hour)
  robot.run(200)
  robot.board.hold_up = (50_000, 0)
  robot.board.clock.jump = Jump { by: -40_000, is_wild: true, after_readings: 1 }
  robot.run(200)
  expect robot.sensor.clock_offset() == 0
}

// A reading that's too low, by up to over an hour.
data Dip { depth: Spread<1, 22>, after: Soon }

fn Dip.jump(self) -> Jump {
  Jump { by: -@depth.micros(), is_wild: true, after_readings: @after }
}

type Dips = List<(Dip, Action, (HoldUp, HoldUp)?, (HoldUp, HoldUp)?)> where it.size <= 12

test "lone low readings leave no trace, whatever their size and whenever they come" (
  at_start: Dip?,
  dips: Dips,
  tick_nanos: RealTick,
) {
  var robot =
    Robot(Flaws { tick_nanos }, clock: BoardClock { jump: at_start?.jump() }, uptime: 2 * hour)
  robot.run(200)
  for (dip, action, hold_up, write_hold_up) in dips {
    robot.board.hold_up = hold_up else (0, 0)
    robot.board.write_hold_up = write_hold_up else (0, 0)
    _ = robot.act(action)
    robot.board.clock.jump = dip.jump()
    for _ in 0..6 {
      _ = robot.act(:wait(20_000))
      _ = robot.act(:drain)
    }

    // So the timestamps have gained nothing on the true time, and lost nothing.
    robot.run(40)
    expect robot.sensor.clock_offset() == 0
    expect 0 <= robot.chip().time - robot.sensor.latest_time() <= 4000
  }
}

type FewDips = List<Dip> where it.size <= 8

test "a low reading leaves no trace on a coarse clock either" (dips: FewDips, grain: Grain) {
  var robot = Robot(clock: BoardClock { grain }, uptime: 2 * hour)
  robot.cycle_millis = 7
  robot.chip().micros_per_byte = 0
  for dip in dips {
    robot.board.clock.jump = dip.jump()
    robot.run(200)
    expect robot.sensor.clock_offset() == 0
  }
}
