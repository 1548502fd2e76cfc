// Averages about the last quarter second of acceleration, so that vibration cancels out.
//
// The average is turned with the robot. Otherwise it would lag behind one that tips, and hold the
// tilt back.

import ./chip { Rate }
import ./tilt { Vector, seen_after }

// Each of two stages has a time constant of this many ticks, which is 50 ms. Together they give the
// last quarter second 96% of the weight, and let through under 3% of a vibration at 20 Hz.
const stage_ticks = 80

pub type Smoother {
  weight: F64,  // That of a new sample. It goes by the rate, since a poor clock can bunch samples.
  rough: Vector,
  smooth: Vector,
  turn: Vector = Vector.zero(),  // Since the last sample, in radians.
}

pub fn Smoother.new(rate: Rate, first: Vector) -> Smoother {
  weight = F64(rate.period()) / F64(rate.period() + stage_ticks)
  Smoother { weight, rough: first, smooth: first }
}

// The turns between two samples are added up, and made as one. That's only exact for small ones. A
// bridged gap can give one of 100°, which leaves the average a little off until samples replace it.
pub fn Smoother.add_turn(edit self, by: Vector) { @turn = @turn + by }

// Takes in a sample, and returns the average.
pub fn Smoother.add(edit self, felt: Vector) -> Vector {
  turn = replace(edit @turn, Vector.zero())
  @rough = seen_after(turn, @rough) * (1.0 - @weight) + felt * @weight
  @smooth = seen_after(turn, @smooth) * (1.0 - @weight) + @rough * @weight
  @smooth
}
