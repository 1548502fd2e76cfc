// Sightings from around a restart of the chip, which may be held up.

import motion { Angles }
import motion/simulator { Fault, Flaws }
import ./helpers { RealTick, Robot, Spread, hour }

// Gives a sighting of 0 from this long after the chip last started.
fn Robot.sight(edit self, after_start: Int) -> Angles {
  @sensor.set_heading_at(0, @chip().started_at + after_start + @sensor.clock_offset())
  @sensor.angles()
}

test "a sighting from before a held-up restart has a gap, and one from after it is sound" {
  var robot = Robot(uptime: 2 * hour)
  robot.begin_turn(200, micros_per_byte: 0)
  robot.run(1000)
  robot.chip().brown_out()
  robot.board.write_hold_up = (400_000, 0)
  robot.run(20)
  robot.run(100)
  expect robot.sight(-180_000).warning == :gap
  expect robot.sight(-5000).warning == :gap
  angles = robot.sight(50_000)
  expect (angles.heading - 10_000).abs() <= 500 and angles.warning is none
}

// The first read after the restart may be late, and either transfer may be held up at either end.
data Restart {
  write_hold_up: (Stretch, Stretch),
  hold_up: (Stretch, Stretch)?,
  pause: Stretch,
  fault: Fault?,
}

type Stretch = Spread<0, 9>  // Up to 0.5 s.
type Restarts = List<(Restart, Stretch)> where it.size <= 3

test "no heading from before the chip started again is sound, and soon after they all are" (
  restarts: Restarts,
  tick_nanos: RealTick,
  is_bus_instant: Bool,
) {
  var robot = Robot(Flaws { tick_nanos }, uptime: 2 * hour)
  robot.begin_turn(200, micros_per_byte: if is_bus_instant { 0 } else { 2 })
  for (restart, age) in restarts {
    robot.chip().brown_out()
    robot.chip().next_fault = restart.fault
    (before, after) = restart.write_hold_up
    robot.board.write_hold_up = (before.micros(), after.micros())
    started_at = robot.chip().started_at
    var has_restarted = false
    while not has_restarted {
      robot.chip().advance(1000)
      _ = robot.act(:read_some(1))
      has_restarted = robot.chip().started_at != started_at
    }

    if restart.hold_up is some((first, second)) {
      robot.board.hold_up = (first.micros(), second.micros())
    }

    robot.chip().advance(restart.pause.micros())
    start = robot.chip().started_at
    written = start + after.micros()
    while robot.sensor.latest_time() < written + 30_000 {
      latest = robot.sensor.latest_time()
      for time in [start - 1, start - 1 - age.micros(), latest] {
        if time >= start or not (latest - 500_000 <= time <= latest) { continue }
        expect robot.sight(time - start).warning == :gap
      }

      robot.read_or_wait(micros: 5000)
    }

    // An overflow, from a long wait, would be a gap of its own.
    has_overflowed = robot.chip().time - start > 800_000
    if not has_overflowed { expect robot.sight(written + 5000 - start).warning is none }
    robot.run(40)
  }
}
