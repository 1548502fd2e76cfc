// Keeps the last half second of turning, so that a late sighting can gain the turn since its time.

import ./tilt { Tilt, Vector }
import ./timeline { Time, Timed, Timeline, seconds }

// How long before the latest event a sighting may be from.
const max_age_micros = 500_000

// Rotation samples are further apart than this, unless a correction has squeezed their timestamps.
// Leaving out those that aren't means that the ones which are kept always reach back far enough.
const min_leg_micros = 1000
const max_legs = max_age_micros / min_leg_micros + 1

pub type SightingError = too_old | too_new

pub SightingError is Shown {
  fn text(self) -> Text {
    match self {
      :too_old =>
        "The sighting is too old: it's over 0.5 s before the latest event, or before the start."
      :too_new => "The sighting is too new: it's after the latest event."
    }
  }
}

// A steady turn, with the tilt and the orientation's `turned` as they were at its end.
pub data Leg { rate: Vector, tilt: Tilt, turned: F64 }

pub type Trail {
  pub readonly started_at: Time,
  legs: Timeline<Leg, max_legs> = Timeline(),  // The turn up to each rotation sample.
}

pub fn Trail.new(started_at: Time) -> Trail { Trail { started_at } }

pub inline fn Trail.add(edit self, end: Time, leg: Leg) {
  if @legs.latest() is some(latest) and latest.time > end - min_leg_micros { return }
  @legs.add(end, leg)
}

// Refuses a sighting from a time that the trail doesn't cover.
pub fn Trail.check(self, time: Int, now: Time) fails SightingError {
  if time > now { fail :too_new }
  if time < max(now - max_age_micros, @started_at) { fail :too_old }
}

// The radians that the heading has swung since this time. `unfinished` is the leg that's under way,
// as far as it has been guessed.
pub inline fn Trail.turned_since(self, time: Time, unfinished: Timed<Leg>) -> F64 {
  end = @legs.first_after(time - 1) else unfinished
  if end.time < time { return 0.0 }  // It's in a gap, whose turn isn't known yet.

  // The leg is retraced, since a tilted robot's heading doesn't change evenly.
  var tilt = copy end.item.tilt
  retraced = tilt.turn(end.item.rate * -seconds(time, end.time))
  unfinished.item.turned - end.item.turned - retraced.radians
}
