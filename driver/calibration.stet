// What's known about one chip's errors, and how to take them out of its samples.

import json { Json }
import ./chip { counts_per_degree, counts_per_g }

pub const one_g = 1_000_000

// These leave room beyond the datasheet's limits. A chip outside them is broken.
pub const max_offset = 200_000
pub const max_scale_error = 100_000
pub const max_bias = 4000

pub type MicroG = Int where -8 * one_g <= it <= 8 * one_g  // The range of the chip.
pub type Offset = Int where -max_offset <= it <= max_offset
pub type Scale = Int where one_g - max_scale_error <= it <= one_g + max_scale_error
pub type Bias = Int where -max_bias <= it <= max_bias

// Each array is for x, y and z. No field has a default, or JSON would use it for one that's
// missing, and the wrong file would load.
pub data Calibration {
  offset: [Offset; 3],  // What the axis reads at 0 g, in micro-g.
  scale: [Scale; 3],    // How much more it reads at 1 g.
  bias: [Bias; 3],      // The rotation that it reads at rest, in millidegrees a second.
}

pub Calibration is Json

pub const no_correction: Calibration = Calibration {
  offset: [0; 3],
  scale: [one_g; 3],
  bias: [0; 3],
}

// Returns the true acceleration, in micro-g.
pub fn Calibration.acceleration(self, axis: Int, count: i16) -> i32 {
  require 0 <= axis < 3
  claim @is_true_acceleration(result, axis, count)

  above_zero = Int(count) * one_g - @offset[axis] * counts_per_g
  i32(divide_rounded(above_zero * one_g, @scale[axis] * counts_per_g))
}

// Returns the true rotation, in millidegrees a second.
pub fn Calibration.rotation(self, axis: Int, count: i16) -> i32 {
  require 0 <= axis < 3
  claim @is_true_rotation(result, axis, count)

  i32(divide_rounded(Int(count) * 1000, counts_per_degree) - @bias[axis])
}

// Returns the true acceleration of a rest, whose mean is already in micro-g.
pub fn true_mean(by: Calibration, axis: Int, mean: MicroG) -> i32 {
  require 0 <= axis < 3
  claim is_rounded(result, (mean - by.offset[axis]) * 1_000_000, by.scale[axis])

  i32(divide_rounded((mean - by.offset[axis]) * one_g, by.scale[axis]))
}

// Whether `value` is (count / 4,096 g - offset) / scale, to the nearest micro-g.
pub spec fn Calibration.is_true_acceleration(self, value: Int, axis: Int, count: Int) -> Bool {
  is_rounded(value, (count * 1_000_000 - @offset[axis] * 4096) * 1_000_000, @scale[axis] * 4096)
}

// Whether `value` is count / 32°/s - bias, to the nearest millidegree a second.
pub spec fn Calibration.is_true_rotation(self, value: Int, axis: Int, count: Int) -> Bool {
  is_rounded(value, count * 1000 - @bias[axis] * 32, 32)
}

// Whether `quotient` is as near to amount / by as a whole number can be.
pub spec fn is_rounded(quotient: Int, amount: Int, by: Int) -> Bool {
  -by <= 2 * (quotient * by - amount) <= by
}

// Ties go away from zero, so that rounding adds no drift in either direction.
pub fn divide_rounded(amount: Int, by: Int) -> Int {
  require -(1 << 62) < amount < 1 << 62 and 0 < by < 1 << 62
  claim is_rounded(result, amount, by)

  (amount + amount.sign() * (by / 2)) / by
}
