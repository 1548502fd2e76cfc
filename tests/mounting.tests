import motion { Direction, Mounting, MountingError, Sample, Settings, Side, default_mounting }
import motion/simulator { Flaws }
import ./helpers { Robot }

fn on_edge(flaws: Flaws = Flaws {}) -> Robot {
  var robot = Robot(flaws, Settings { mounting: Mounting(forward: :plus_y, up: :minus_x) })
  robot.chip().acceleration = [-1_000_000, 0, 0]
  robot
}

test "a chip on its edge gives the robot's samples" {
  var robot = on_edge()
  robot.chip().rotation = [10_000, 20_000, 30_000]
  events = robot.record(20)
  expect events[0] is :acceleration(Sample { x: 0, y: 0, z: 1_000_000, .. })
  expect events[1] is :rotation(Sample { x: 20_000, y: -30_000, z: -10_000, is_clipped: false, .. })

  robot.chip().rotation = [-1_100_000, 0, 0]
  expect robot.record(20).last()
    is some(:rotation(Sample { x: 0, y: 0, z: 1_024_000, is_clipped: true, .. }))
}

test "there are 24 mountings, and none has one axis both forward and up" {
  var count = 0
  for forward in Direction.all {
    count += Direction.all.count(up => Mounting(forward, up) succeeds)
  }

  expect count == 24
  expect Mounting(forward: :plus_x, up: :plus_z) == default_mounting
  expect Mounting(forward: :plus_x, up: :minus_x) fails MountingError(e)
    and "{e}" == "the chip can't have plus_x forward and minus_x up"
}

fn unit(direction: Direction) -> [Int; 3] {
  var vector = [0; 3]
  vector[Int(direction.name.bytes[direction.name.size - 1] - 'x')] = if direction.name.starts_with(
    "plus"
  ) {
    1
  } else {
    -1
  }

  vector
}

// What a chip feels when its robot feels this.
fn on_chip(vector: [Int; 3], mounting: Mounting) -> [Int; 3] {
  (forward, up) = (unit(mounting.forward), unit(mounting.up))
  var felt = [0; 3]
  for axis in 0..3 {
    (next, other) = ((axis + 1) % 3, (axis + 2) % 3)
    left = up[next] * forward[other] - up[other] * forward[next]
    felt[axis] = vector[0] * forward[axis] + vector[1] * left + vector[2] * up[axis]
  }

  felt
}

test "every mounting gives the same events for the same movement" {
  mounting = Mounting(each(Direction.all), each(Direction.all)) catch _ { return }
  var robot = Robot(Flaws {}, Settings { mounting }), plain = Robot()
  plain.chip().acceleration = [250_000, -500_000, 750_000]
  plain.chip().rotation = [10_000, 20_000, -30_000]
  robot.chip().acceleration = on_chip(plain.chip().acceleration, mounting)
  robot.chip().rotation = on_chip(plain.chip().rotation, mounting)
  expect robot.record(200) == plain.record(200)
}

test "a chip on its edge names the robot's sides" {
  var robot = on_edge()
  robot.run(2000)
  expect Side.all.filter(side => robot.sensor.has_rested_on(side)) == [:z_up]
  expect "{robot.sensor.guidance()}" == "Set the robot nose up."
  expect robot.sensor.fit() fails :missing(:x_up)

  robot.rest_on(:y_up)  // The helper goes by the chip's sides.
  expect Side.all.filter(side => robot.sensor.has_rested_on(side)) == [:x_up, :z_up]
}

test "every mounting is guided through the robot's sides in the same order" {
  mounting = Mounting(each(Direction.all), each(Direction.all)) catch _ { return }
  var robot = Robot(Flaws {}, Settings { mounting })
  for side in Side.all {
    expect robot.sensor.guidance() == :turn_to(side)
    expect robot.sensor.fit() fails :missing(named) and named == side
    robot.turn_to(side)
    robot.chip().acceleration = on_chip(robot.chip().acceleration, mounting)
    robot.run(400)
    expect robot.sensor.guidance() == :hold_still(side) and not robot.sensor.has_rested_on(side)
    robot.run(1700)
    expect robot.sensor.has_rested_on(side)
  }

  expect robot.sensor.guidance() == :done
}

test "a calibration is still right after the chip is remounted" {
  flaws = Flaws { offset: [62_500, 0, 0], bias: [1000, 0, 0] }
  var robot = on_edge(flaws)
  for side in Side.all { robot.rest_on(side) }
  calibration = robot.sensor.fit()
  expect 3.all_below(axis => (calibration.offset[axis] - flaws.offset[axis]).abs() <= 100)
  expect calibration.bias == [1000, 0, 0] and calibration == robot.sensor.calibration()

  var remounted = Robot(flaws, Settings { calibration })
  for event in remounted.record(100) {
    match event {
      :acceleration(felt) =>
        expect [felt.x, felt.y, felt.z - 1_000_000].all(off => off.abs() <= 100)
      else => expect event is :rotation(Sample { x: 0, y: 0, z: 0, .. })
    }
  }
}
