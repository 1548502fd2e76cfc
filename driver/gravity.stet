// Corrects the pitch and the roll by the acceleration. It's only given the tilt, so it can't move
// the heading.

import ./chip { Rate }
import ./smoother { Smoother }
import ./tilt { Tilt, Vector }

// Acceleration outside these limits, in micro-g, can't be mostly gravity.
const min_gravity = 700_000.0
const max_gravity = 1_300_000.0

// How fast gravity pulls. Until the bias is known, it has to outrun that.
pub table Pull | radians_a_second: F64 {
  slow         | 1.0.to_radians()
  fast         | 10.0.to_radians()
}

pub type Gravity {
  rate: Rate,                  // That of the acceleration samples.
  smoother: Smoother? = none,  // It begins at the first sample that could be gravity.
  pull_seconds: F64 = 0.0,     // Since the last acceleration sample, leaving out gaps.
}

pub fn Gravity.new(rate: Rate) -> Gravity { Gravity { rate } }

pub fn Gravity.add_time(edit self, seconds: F64) { @pull_seconds += seconds }

pub fn Gravity.add_turn(edit self, by: Vector) {
  if edit @smoother is some(smoother) { smoother.add_turn(by) }
}

// Corrects the tilt by the latest acceleration, if that could be gravity. The limits are for the
// average, since they'd cut off one side of a vibration.
pub fn Gravity.correct(edit self, edit tilt: Tilt, felt: Vector, pull: Pull) {
  radians = pull.radians_a_second * replace(edit @pull_seconds, 0.0)
  if edit @smoother is some(smoother) {
    average = smoother.add(felt)
    if could_be_gravity(average) { tilt.pull(average, radians) }
  } else if could_be_gravity(felt) {
    tilt.set(felt)
    @smoother = Smoother(@rate, felt)
  }
}

fn could_be_gravity(felt: Vector) -> Bool {
  min_gravity * min_gravity <= felt.length_squared() <= max_gravity * max_gravity
}
