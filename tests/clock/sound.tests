// A clock that keeps true time is never taken to have jumped, even if it's coarse.

import random
import motion/simulator { Flaws }
import ../helpers { Action, Grain, HoldUp, RealTick, Robot, hour, noisy }
import ../unsteady { BoardClock }

test "a slow chip that isn't read for its first minute isn't a jump" {
  var robot = Robot(Flaws { tick_nanos: each(643_750, 644_329) }, uptime: 2 * hour)
  robot.chip().advance(60_000_000)
  robot.run(1000)
  expect robot.has_one_overflow() and robot.sensor.clock_offset() == 0
}

type SlowSteps = List<(Action, HoldUp, HoldUp)> where it.size <= 30

test "a sound clock never jumps, however coarse it is and however long a transfer is held up" (
  steps: SlowSteps,
  tick_nanos: RealTick,
  grain: Grain,
) {
  var robot = Robot(Flaws { tick_nanos }, clock: BoardClock { grain })
  for (action, before, after) in steps {
    robot.board.hold_up = (before, after)
    _ = robot.act(action)
    expect robot.sensor.clock_offset() == 0
  }
}

// A digest of a long story's timestamps, but for the gaps of its restarts.
fn timestamps_with(grain: Int) -> Int {
  var robot = Robot(noisy(640_000), clock: BoardClock { grain }), rng = random.new(7), digest = 0
  for _ in 0..1500 {
    match rng.below(60) {
      0 => robot.chip().brown_out()
      1 => robot.chip().advance(rng.below(2_000_000))
      2 => robot.board.hold_up = (rng.below(200_000), rng.below(200_000))
      3 => robot.board.write_hold_up = (rng.below(400_000), 0)
      4 => robot.board.write_hold_up = (0, rng.below(400_000))
      else => robot.chip().advance(rng.below(30_000))
    }

    _ = robot.act(:drain)
  }

  for event in robot.events {
    if event is :gap(gap) and gap.cause is :restart { continue }
    digest = (digest * 31 + event.time()) % 1_000_000_007
  }

  digest
}

// Riding out a poor clock mustn't change what a sound one gives, even if it's coarse.
test timestamps_with {
  1       => 312_587_469
  1000    => 340_440_902
  10_000  => 392_910_436
  100_000 => 962_200_119
}
