// Fits the accelerometer's offsets and scales to six resting positions.

import ./calibration { MicroG, Offset, Scale, divide_rounded, max_offset, max_scale_error, one_g }

// The side that faces up. In this module it's the chip's, and a Mounting says which of the robot's
// that is. The descriptions are for the robot's.
pub table Side | description: Str {
  x_up         | "nose up"
  x_down       | "nose down"
  y_up         | "left side up"
  y_down       | "right side up"
  z_up         | "upright"
  z_down       | "upside down"
}

pub type FitError = missing(Side) | implausible

pub FitError is Shown {
  fn text(self) -> Text {
    match self {
      :missing(side) => "the robot hasn't rested {side.description} ({side.name})"
      :implausible => "no working sensor would give these six readings"
    }
  }
}

pub data Fit { offset: [Offset; 3], scale: [Scale; 3] }

// What the chip read at rest, uncorrected.
pub type Position = [MicroG; 3]

type Corrected = Int where -10 * one_g <= it <= 10 * one_g

// A position for each Side, in order.
pub type Positions = [Position?; 6]

// The most that may be read across the axis that's up. With any chip, that allows a lean of 12°.
const max_lean = 375_000

// Each round of the fit removes much of the error, so this many leave only that of rounding.
const rounds = 64

// How far from 1 g a corrected position may be.
const tolerance = 100

// The claims' own words for a side and for a good fit. Their numbers are written out on purpose, so
// that a slip in a constant above doesn't change them too.
pub spec fn lies_on(position: Position, side: Side) -> Bool {
  (x, y, z) = (position[0], position[1], position[2])
  (up, across_squared) = match side {
    :x_up => (x, y * y + z * z)
    :x_down => (-x, y * y + z * z)
    :y_up => (y, x * x + z * z)
    :y_down => (-y, x * x + z * z)
    :z_up => (z, x * x + y * y)
    :z_down => (-z, x * x + y * y)
  }

  up > 375_000 and across_squared <= 375_000 * 375_000
}

// Whether a position, once it's corrected, is within 0.0001 g of 1 g, in whole micro-g.
pub spec fn is_one_g(position: Position, offset: [Offset; 3], scale: [Scale; 3]) -> Bool {
  x = divide_rounded((position[0] - offset[0]) * 1_000_000, scale[0])
  y = divide_rounded((position[1] - offset[1]) * 1_000_000, scale[1])
  z = divide_rounded((position[2] - offset[2]) * 1_000_000, scale[2])
  999_900 * 999_900 <= x * x + y * y + z * z < 1_000_101 * 1_000_101
}

pub spec fn are_all_one_g(positions: Positions, offset: [Offset; 3], scale: [Scale; 3]) -> Bool {
  every at in 0..6 {
    positions[at] is some(position) and is_one_g(position, offset, scale)
  }
}

// Returns none if the robot leans too far to be on any side.
pub fn side_of(position: Position) -> Side? {
  claim every side: Side { (result == side) == lies_on(position, side) }

  [x, y, z] = position
  if faces(x, y, z) {
    return if x > 0 { :x_up } else { :x_down }
  }

  if faces(y, x, z) {
    return if y > 0 { :y_up } else { :y_down }
  }

  if faces(z, x, y) {
    return if z > 0 { :z_up } else { :z_down }
  }

  none
}

fn faces(along: MicroG, across: MicroG, other: MicroG) -> Bool {
  along.abs() > max_lean and across * across + other * other <= max_lean * max_lean
}

pub spec fn is_first_missing(positions: Positions, side: Side) -> Bool {
  positions[Int(side)] is none and every at in 0..Int(side) { positions[at] is not none }
}

pub fn first_missing(positions: Positions) -> Side? {
  claim match result {
    some(side) => is_first_missing(positions, side)
    none => every side: Side { positions[Int(side)] is not none }
  }

  for side in Side.all {
    if positions[Int(side)] is none { return side }
  }

  none
}

// Finds the offsets and scales that make each position read 1 g.
//
// The usual way takes each axis to feel a full 1 g when it's up. But a robot on its bumpers leans,
// and 10° would make the scale 1.5% too small. So each round uses the fit so far to work out the
// lean from the other two axes.
pub fn fit(positions: Positions) -> Fit fails FitError {
  claim (fails :missing(_)) == any side: Side { positions[Int(side)] is none }
  claim if fails :missing(side) { is_first_missing(positions, side) }
  claim if succeeds { are_all_one_g(positions, result.offset, result.scale) }

  if first_missing(positions) is some(side) { fail :missing(side) }
  var all: [Position; 6] = [[0; 3]; 6]
  for at in 0..6 { all[at] = positions[at] else panic("no side is missing") }

  var guess = Fit { offset: [0; 3], scale: [one_g; 3] }
  for _ in 0..rounds {
    for axis in 0..3 { guess.refine(axis, all[2 * axis], all[2 * axis + 1]) }
  }

  if not all.all(position => guess.reads_one_g(position)) { fail :implausible }
  guess
}

fn Fit.refine(edit self, axis: Int, up: Position, down: Position) fails FitError {
  require 0 <= axis < 3
  claim succeeds or fails :implausible

  felt_up = @gravity_along(axis, up) else fail :implausible
  felt_down = @gravity_along(axis, down) else fail :implausible

  // An early guess may overshoot, so it's held in range. If the answer really lies outside, the
  // last guess won't read 1 g.
  scale = divide_rounded((up[axis] - down[axis]) * one_g, felt_up + felt_down)
  @scale[axis] = scale.clamp(one_g - max_scale_error, one_g + max_scale_error)
  offset = up[axis] - divide_rounded(@scale[axis] * felt_up, one_g)
  @offset[axis] = offset.clamp(-max_offset, max_offset)
}

// The part of 1 g that the other two axes leave for this one.
fn Fit.gravity_along(self, axis: Int, position: Position) -> Int? {
  require 0 <= axis < 3

  across = @corrected((axis + 1) % 3, position)
  other = @corrected((axis + 2) % 3, position)
  squared = one_g * one_g - across * across - other * other
  if squared > 0 { squared.isqrt() } else { none }
}

fn Fit.corrected(self, axis: Int, position: Position) -> Corrected {
  require 0 <= axis < 3

  divide_rounded((position[axis] - @offset[axis]) * one_g, @scale[axis])
}

fn Fit.reads_one_g(self, position: Position) -> Bool {
  claim result == is_one_g(position, @offset, @scale)

  (x, y, z) = (@corrected(0, position), @corrected(1, position), @corrected(2, position))
  ((x * x + y * y + z * z).isqrt() - one_g).abs() <= tolerance
}
