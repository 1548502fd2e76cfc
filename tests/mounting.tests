import motion { Direction, Mounting, MountingError, Sample, Settings, default_mounting }
import motion/simulator { Flaws }
import ./helpers { Robot }

fn on_edge(flaws: Flaws = Flaws {}) -> Robot {
  var robot = Robot(flaws, Settings { mounting: Mounting(forward: :plus_y, up: :minus_x) })
  robot.board.acceleration = [-1_000_000, 0, 0]
  robot
}

test "a chip on its edge gives the robot's samples" {
  var robot = on_edge()
  robot.board.rotation = [10_000, 20_000, 30_000]
  events = robot.run(20)
  expect events[0] is :acceleration(Sample { x: 0, y: 0, z: 1_000_000, .. })
  expect events[1] is :rotation(Sample { x: 20_000, y: -30_000, z: -10_000, is_clipped: false, .. })

  robot.board.rotation = [-1_100_000, 0, 0]
  expect robot.run(20).last()
    is some(:rotation(Sample { x: 0, y: 0, z: 1_024_000, is_clipped: true, .. }))
}

test "there are 24 mountings, and none has one axis both forward and up" {
  var count = 0
  for forward in Direction.all {
    count += Direction.all.count(up => Mounting(forward, up) succeeds)
  }

  expect count == 24
  expect Mounting(forward: :plus_x, up: :plus_z) == default_mounting
  expect Mounting(forward: :plus_x, up: :minus_x) fails MountingError(e)
    and "{e}" == "the chip can't have plus_x forward and minus_x up"
}

fn unit(direction: Direction) -> [Int; 3] {
  var vector = [0; 3]
  vector[Int(direction.name.bytes[direction.name.size - 1] - 'x')] = if direction.name.starts_with(
    "plus"
  ) {
    1
  } else {
    -1
  }

  vector
}

// What a chip feels when its robot feels this.
fn on_chip(vector: [Int; 3], mounting: Mounting) -> [Int; 3] {
  (forward, up) = (unit(mounting.forward), unit(mounting.up))
  var felt = [0; 3]
  for axis in 0..3 {
    (next, other) = ((axis + 1) % 3, (axis + 2) % 3)
    left = up[next] * forward[other] - up[other] * forward[next]
    felt[axis] = vector[0] * forward[axis] + vector[1] * left + vector[2] * up[axis]
  }

  felt
}

test "every mounting gives the same events for the same movement" {
  mounting = Mounting(each(Direction.all), each(Direction.all)) catch _ { return }
  var robot = Robot(Flaws {}, Settings { mounting }), plain = Robot()
  plain.board.acceleration = [250_000, -500_000, 750_000]
  plain.board.rotation = [10_000, 20_000, -30_000]
  robot.board.acceleration = on_chip(plain.board.acceleration, mounting)
  robot.board.rotation = on_chip(plain.board.rotation, mounting)
  expect robot.run(200) == plain.run(200)
}
