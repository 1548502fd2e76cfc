// How the chip lies in the robot, whose own axes are x forward, y left and z up.

import ./fit { Position, Side, lies_on }

// One of the chip's axes, with a sign.
pub table Direction | axis: Int | sign: Int {
  plus_x            | 0         | 1
  minus_x           | 0         | -1
  plus_y            | 1         | 1
  minus_y           | 1         | -1
  plus_z            | 2         | 1
  minus_z           | 2         | -1
}

// The same as a unit vector, for the proofs.
pub spec fn Direction.unit(self) -> [Int; 3] {
  match self {
    :plus_x => [1, 0, 0]
    :minus_x => [-1, 0, 0]
    :plus_y => [0, 1, 0]
    :minus_y => [0, -1, 0]
    :plus_z => [0, 0, 1]
    :minus_z => [0, 0, -1]
  }
}

spec fn are_right_handed(forward: Direction, left: Direction, up: Direction) -> Bool {
  (x, y, z) = (forward.unit(), left.unit(), up.unit())
  z[0] == x[1] * y[2] - x[2] * y[1]
    and z[1] == x[2] * y[0] - x[0] * y[2]
    and z[2] == x[0] * y[1] - x[1] * y[0]
}

// The directions of the chip that point along the robot's axes.
pub type Mounting {
  pub readonly forward: Direction,
  pub readonly left: Direction,
  pub readonly up: Direction,
}
  // No mounting mirrors the robot, which would reverse its turns.
  claim are_right_handed(@forward, @left, @up)

pub Mounting is Equal

pub const default_mounting: Mounting = Mounting { forward: :plus_x, left: :plus_y, up: :plus_z }

pub data MountingError { forward: Direction, up: Direction }

pub MountingError is Shown {
  fn text(self) -> Text {
    "the chip can't have {@forward.name} forward and {@up.name} up"
  }
}

// Fails if the two are on the same axis.
pub fn Mounting.new(forward: Direction, up: Direction) -> Mounting fails MountingError {
  claim succeeds == every axis in 0..3 { forward.unit()[axis] * up.unit()[axis] == 0 }
  claim if succeeds { result.forward == forward and result.up == up }

  if forward.axis == up.axis { fail MountingError { forward, up } }
  handedness = if forward.axis == (up.axis + 1) % 3 { 1 } else { -1 }
  left = along(3 - forward.axis - up.axis, forward.sign * up.sign * handedness)
  Mounting { forward, left, up }
}

fn along(axis: Int, sign: Int) -> Direction {
  require 0 <= axis < 3

  Direction.all[2 * axis + Int(sign < 0)]
}

// Takes a vector from the chip's axes to the robot's.
pub fn Mounting.to_robot(self, vector: [i32; 3]) -> [i32; 3] {
  require every axis in 0..3 { vector[axis] > i32.min_value() }

  [@forward.part_of(vector), @left.part_of(vector), @up.part_of(vector)]
}

fn Direction.part_of(self, vector: [i32; 3]) -> i32 { i32(@sign * vector[@axis]) }

// The side of the chip that faces up when this side of the robot does.
pub fn Mounting.chip_side(self, side: Side) -> Side {
  claim every position: Position { lies_on(position, result) == lies_on(@seen(position), side) }

  direction = match side {
    :x_up | :x_down => @forward
    :y_up | :y_down => @left
    :z_up | :z_down => @up
  }

  is_down = side is :x_down | :y_down | :z_down
  Side.all[2 * direction.axis + Int(is_down != (direction.sign < 0))]
}

pub fn Mounting.robot_side(self, chip_side: Side) -> Side {
  claim @chip_side(result) == chip_side

  for side in Side.all {
    if @chip_side(side) == chip_side { return side }
  }

  panic("each side of the chip is one of the robot's")
}

// A position of the chip, as the robot sees it.
spec fn Mounting.seen(self, position: Position) -> Position {
  [@forward.dot(position), @left.dot(position), @up.dot(position)]
}

spec fn Direction.dot(self, position: Position) -> Int {
  @unit()[0] * position[0] + @unit()[1] * position[1] + @unit()[2] * position[2]
}
